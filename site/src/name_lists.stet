// How a list of names is put into words.

// `first` has the first few of `count` names, so this may give "Oak Lane, Oak Way and 2 more".
pub fn with_rest_counted(first: [Text], count: Int) -> Text {
  more = count - first.size
  first.join(", ") + (if more > 0 { " and {more} more" } else { "" })
}
