// Scenes that begin with what an earlier release saved. Each of the before_ files has one release's
// tables, with none of its rules, and the data to fill them.
import server/scenarios { TestClient, anonymous, checkpoint, run_command, start_build }
import ../../account { mailed_code, signed_in }
import ../../main { usual_settings }
import ../../people { id_of }
import ../../reset
import ./before_direction_check { add_turned_clerk, BeforeDirectionCheck, unruly_ending }
import ./before_rate { BeforeRate }
import ./before_revenue { BeforeRevenue }
import ./saving { save }

pub type OldData = odd_names | one_packet | sample | sample_with_revenue | turned_names | all_turned

fn save_old_data(which: OldData) {
  match which {
    :odd_names => save<BeforeRevenue>((db, tx) => db.save_odd_names(edit tx))
    :one_packet => save<BeforeRevenue>((db, tx) => db.save_one_packet(edit tx))
    :sample => save<BeforeRevenue>((db, tx) => db.save_sample(edit tx))
    :sample_with_revenue => save<BeforeRate>((db, tx) => db.save_sample(tx.now))
    :turned_names | :all_turned => {
      ending = if which is :all_turned { unruly_ending } else { "" }
      add_turned_clerk()
      save<BeforeDirectionCheck>((db, tx) => db.save_turned_names(edit tx, ending))
    }
  }
}

fn server_or_old_release() -> u8 {
  which = OldData.from_name(Env.args().first() else "") else return main.main()
  save_old_data(which) catch _ { return 1 }
  0
}

// The scene is given the clerk.
pub fn play_on_old_data(which: OldData, scene: fn(TestClient)) {
  scenarios.run(server_or_old_release, autostart: false, settings: usual_settings(), () => {
    expect run_command(which.name).exit_code == 0
    start_build(1, [])
    scene(signed_in("clerk"))
  })
}

pub fn let_in(clerk: TestClient, who: Str) -> TestClient {
  since = checkpoint()
  clerk.send(Server.people.invite_again(id_of(clerk, who)))
  anonymous().send(Server.reset.set_password(mailed_code(who, since), "a-password"))
  signed_in(who)
}
