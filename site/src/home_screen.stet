// The first screen.
import ../../src/town
import ./layout { Layout }

view Home() at "/" in Layout {
  live town = await Server.town.about()

  <h1>{@town?.details.name else "The register hasn't been set up yet."}</h1>
  <button on.click={Server.sign_out("/")}>"Sign out"</button>
}
