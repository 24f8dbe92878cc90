// Volunteering, and being asked to try a tap. A volunteer answers with an ordinary report.
// As in complaints.stet, each handler only calls a function that privacy.stet has a proof about.
import json { Json }
import server/http { Request, Response, SignedIn }
import server/verbs { Verbs }
import ../logic/plan { Service }
import ../state/state { database, Home, State }

pub fn add_routes(edit router: http.Router<Text>) {
  router.read("GET /buildings/:building/my/home", show_home)
  router.write("PUT /buildings/:building/my/volunteering", set_volunteering)
}

table request_text(service: Service) -> Str {
  :hot_water  => "Please let a hot tap run for a minute, and report how it is."
  :cold_water => "Please try a cold tap, and report how it is."
  :heat       => "If the heating is meant to be on, please feel a radiator, and report how it is."
  :power      => "Please try a light, and report how it is."
}

pub data TapRequest { service: Service, text: Text }
pub data HomeView { apartment: Text, is_volunteer: Bool, please_try: TapRequest? }
HomeView is Json { writes_null = true }

fn view(home: Home) -> HomeView {
  please_try =
    home.service_to_try.map(service => TapRequest { service, text: request_text(service) })
  HomeView { apartment: home.apartment, is_volunteer: home.is_volunteer, please_try }
}

fn show_home(caller: SignedIn<Text>, request: Request, building: Str) -> HomeView {
  now = Clock.now()
  database.read(request, state => home_reply(state, caller, building, now))
}

pub fn home_reply(state: State, caller: SignedIn<Text>, building: Str, now: Moment) -> HomeView {
  view(state.home(state.tenant(caller, building), now))
}

pub data Volunteering is Json { is_volunteer: Bool }

fn set_volunteering(
  caller: SignedIn<Text>,
  request: Request,
  building: Str,
  sent: Volunteering,
) -> Response {
  database.write(request, caller, (state, tx) => {
    http.json_of(200, volunteering_reply(edit state, caller, building, sent, tx.now))
  })
}

pub fn volunteering_reply(
  edit state: State,
  caller: SignedIn<Text>,
  building: Str,
  sent: Volunteering,
  now: Moment,
) -> HomeView {
  tenant = state.tenant(caller, building)
  state.set_volunteering(tenant, sent.is_volunteer)
  view(state.home(tenant, now))
}
