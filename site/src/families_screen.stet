// The school's families.
import ../../src/families
import ./layout { Layout }

view FamiliesScreen() at "/" in Layout {
  live listed = await Server.families.list()

  <h1>"Families"</h1>
  <button on.click={Server.sign_out("/")}>"Sign out"</button>
  <ul class="list">
    for family in @listed { <li>{family.name}</li> }
  </ul>
}
