// The first screen.
import ../../src/account
import ../../src/town
import ./layout { Shell }
import ./set_up { SetUp }

view Home() at "/" in Shell {
  live me = await Server.account.me()
  live about = await Server.town.about()

  if @about is not none {
    <h1>"Which packet are you holding?"</h1>
  } else if @me.role is :clerk {
    <SetUp/>
  } else {
    <p class="empty">"The clerk hasn't opened the register yet. Please come back later."</p>
  }
}
