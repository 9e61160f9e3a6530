// What the clerk sees before the register has a town.
import widgets/dialog
import ../../src/sample
import ../../src/town
import ./layout { Field }

pub view SetUp() {
  <hgroup>
    <h1>"Let's open your register"</h1>
    <p>"Start with your own town, or look around a made-up one."</p>
  </hgroup>
  <div class="columns">
    <form class="card" on.submit={await Server.town.set_up(form)}>
      <h2>"Your town"</h2>
      <Field label="Town's name" name="name" required/>
      <Field label="Budget year" name="budget_year" inputmode="numeric" required/>
      <footer><button class="primary">"Open the register"</button></footer>
    </form>
    <div class="card stack">
      <h2>"A sample town"</h2>
      <p>
        "Wrenfield has six departments, four packets and five weeks of revisions to try things on."
      </p>
      <p class="muted">
        "Nothing in a register can be erased, so load it only on a server that's for practice."
      </p>
      <div>
        <button
          on.click={
            detail = "It can't be taken out again. Your own town would need a fresh register."
            if await dialog.confirm("Load the sample town?", detail, accept: "Load it") {
              await Server.sample.load()
            }
          }
        >
          "Load the sample town"
        </button>
      </div>
    </div>
  </div>
}
