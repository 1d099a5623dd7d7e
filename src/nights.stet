// The routes that report on a night.
import json { Json }
import settings
import time { Date }
import server/http
import server/verbs { Verbs }
import ./access { Operator }
import ./sky { NightDate, Site }
import ./spans { Span }

pub fn add_routes(edit router: http.Router<Text>) { router.read("GET /nights/:night", show_night) }

data NightReply is Json { night: Date, from: Moment, until: Moment, dusk: Span, dawn: Span }

fn show_night(_: Operator, night: NightDate) -> NightReply {
  Span { from, until } = sky.night_span(night)
  sky.Twilights { dusk, dawn } = settings.Given<Site>.get().twilights(night)
  NightReply { night, from, until, dusk, dawn }
}
