// How large a submission may be. The form offers no more, and the server accepts no more.

pub const max_streets = 50

// How many names may be open at once for one planned street.
pub const max_open_choices = 3
