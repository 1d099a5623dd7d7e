// The route for the dawn work list.
import error
import settings
import url
import server/http { Request }
import server/verbs { Verbs }
import ./access { Operator }
import ./budgets
import ./plan { WorkList }
import ./sky { Site }
import ./state { database }

pub fn add_routes(edit router: http.Router<Text>) {
  router.with(budgets.backlog_request, group => { group.read("GET /work-list", show) })
}

type Hours = Int where 0 <= it <= 1_000

const max_lead = 7 * 24h

data Outlook {
  within_hours: Hours = 24,  // By default, it warns of whatever can't wait for tomorrow's list.
  starting: Moment?,
}

// So an empty `starting` is refused, and isn't taken to mean now.
Outlook is http.Query { null_is_none = false }

// The library ignores a parameter that `Outlook` lacks, so a misspelt one would get the wrong plan.
fn check_parameter_names(request: Request) {
  query = request.target().cut('?').1 else return
  for parameter in url.parse_query(query) {
    if parameter.name != "starting" and parameter.name != "within_hours" {
      refusal = error.bad_request("isn't a parameter; use starting or within_hours")
      fail error.with_field(refusal, parameter.name)
    }
  }
}

fn show(_: Operator, request: Request, outlook: Outlook) -> WorkList {
  check_parameter_names(request)
  (site, now) = (settings.Given<Site>.get(), Clock.now())
  Outlook { within_hours, starting } = outlook
  if starting is some(time) and time > now + max_lead {
    fail error.bad_request("starting must be at most 7 days from now")
  }

  database.read(request, state => plan.work_list(state, site, now, 1h * within_hours, starting))
}
