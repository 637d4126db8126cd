// Where the office places the students who have agreed to that.
import ../../src/keeping_apart
import ./kept_apart { KeptApartTable }
import ./layout { Shell }
import ./parts { Heading }

view PlacementScreen() at "/placement" in Shell {
  live kept_apart = await Server.keeping_apart.list()

  <main class="flow">
    <Heading title="Placement" detail="Pair the students on the list who have agreed to be placed."/>
    <KeptApartTable rows={@kept_apart}/>
  </main>
}
