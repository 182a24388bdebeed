// How the scenes in src/scenes/ start the real server, on a simulated network, disk and clock.
import server/scenarios
import ./rigged
import ./steps { usual_password }

const mailroom_settings = ["MAILROOM_NAME=mailroom", "MAILROOM_PASSWORD={usual_password}"]

pub fn with_server(scene: fn()) { scenarios.run(main, settings: mailroom_settings, scene) }

// The scene has to start this one, as by `start_as`.
pub fn with_stopped_server(scene: fn()) { scenarios.run(main, autostart: false, scene) }

// The same server, with the routes of rigged.tests as well.
pub fn with_rigged_server(scene: fn()) {
  scenarios.run(rigged_main, settings: mailroom_settings, scene)
}

fn rigged_main() -> u8 {
  serve_rigged() catch _ { return 1 }
  0
}

fn serve_rigged() {
  with saved_state.Store = database.open(store_options) {
    serve("127.0.0.1", scenarios.port, add_rigged_routes)
  }
}

fn add_rigged_routes(edit router: http.Router<Text>) {
  add_routes(edit router)
  rigged.add_routes(edit router)
}
