// The town's dispatch areas.
import ../../src/account
import ../../src/areas
import ./layout { Shell }

view AreasScreen() at "/streets" in Shell {
  live me = await Server.account.me()
  live listed = await Server.areas.list()

  <title>"Streets"</title>
  <header>
    <hgroup>
      <h1>"Streets"</h1>
      <p>"A name is compared with the others in its own dispatch area."</p>
    </hgroup>
  </header>
  if @listed.is_empty() { <p class="empty">"There are no dispatch areas yet."</p> }
  <div class="tiles">
    for area in @listed {
      <a class="card tile area" href="/streets/{area.id}" aria-label={area.name}>
        <h2>{area.name}</h2>
        <p class="muted">{area.street_count.with_noun("street", "streets")}</p>
      </a>
    }
  </div>
  if @me.role is :registrar { <NewAreaForm/> }
}

view NewAreaForm() {
  <form
    class="row short"
    on.submit={
      _ = await Server.areas.add(form)
      form.reset()
    }
  >
    <div><input name="name" aria-label="New area" placeholder="Name of a new area" required/></div>
    <button>"Add area"</button>
  </form>
}
