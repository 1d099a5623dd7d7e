// The route for the dawn work list.
import settings
import server/http { Request }
import server/verbs { Verbs }
import ./access { Operator }
import ./plan { WorkList }
import ./sky { Site }
import ./state { database }

pub fn add_routes(edit router: http.Router<Text>) { router.read("GET /work-list", show) }

fn show(_: Operator, request: Request) -> WorkList {
  (site, now) = (settings.Given<Site>.get(), Clock.now())
  database.read(request, state => plan.work_list(state, site, now))
}
