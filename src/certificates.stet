// The routes that show a part's certificates.
import json { Json }
import server/http { Request, SignedIn }
import server/verbs { Verbs }
import ./access
import ./dispute { Positions }
import ./loading
import ./names { Name, Quantity }
import ./params { WhichPage }
import ./progress { Progress }
import ./refusals
import ./roles { Team }
import ./schedule { OwnNames }
import ./state { database, Certificate }
import ./views { PartStatus, UnsettledView }

pub fn add_routes(edit router: http.Router<Text>) {
  router.read("GET /bridges/:bridge/parts/:part/certificate", show)
  router.read("GET /bridges/:bridge/parts/:part/certificates", list)
}

// A figure that a certificate rests on. It has positions if it was settled by way of a query.
data Support {
  quantity: Quantity,
  designer: Text?,
  checker: Text?,
  own_names: OwnNames,
  is_working: Bool,
  positions: Positions?,
  revised_after_opening: List<Team>,
}

fn support(progress: Progress, at: Int) -> Support {
  grounds = progress.grounds(at)
  Support {
    quantity: progress.review.findings[at].quantity,
    designer: progress.review.figure_text(at, :designer),
    checker: progress.review.figure_text(at, :checker),
    own_names: progress.review.own_names(at),
    is_working: grounds is :working,
    positions: if grounds is :decision(positions) { positions } else { none },
    revised_after_opening: progress.review.revised_after_opening(at),
  }
}

data Standing is Json {
  status: PartStatus,
  number: Int? = none,
  certificate: Certificate? = none,
  rests_on: List<Support> = [],
  unsettled: List<UnsettledView> = [],
}

// Shows a part's certificate and all that it rests on, or else what's holding it up.
fn show(caller: SignedIn<Text>, request: Request, bridge: Str, part: Name) -> Standing {
  database.read(request, state => {
    viewer = access.viewer_for(state, caller, bridge)
    refusals.check_part_exists(state, bridge, part)
    if not state.is_open(bridge, part) { return Standing { status: :sealed } }

    progress = loading.progress_for(state, viewer)
    supporting = progress.review.derivation.support(progress.review.in_part(part))
    if state.standing_certificate(bridge, part) is some((number, certificate)) {
      rests_on = progress.review.in_fixed_order(supporting).map(at => support(progress, at))
      return Standing { status: :certified, number, certificate, rests_on }
    }

    unsettled = supporting.filter(at => not progress.is_settled(at))
    Standing {
      status: :unsettled,
      unsettled: unsettled.map(at => views.unsettled_view(progress, at)),
    }
  })
}

data Numbered { number: Int, certificate: Certificate }
data History is Json { certificates: List<Numbered>, next: Text? }

// The newest is first.
fn list(
  caller: SignedIn<Text>,
  request: Request,
  bridge: Str,
  part: Name,
  which: WhichPage,
) -> History {
  database.read(request, state => {
    _ = access.viewer_for(state, caller, bridge)
    refusals.check_part_exists(state, bridge, part)
    rows = state.certificates.all().under((bridge, part)).reversed()
    page = rows.page(which.from, which.limit, ((_, _, number), certificate) => Numbered {
      number,
      certificate,
    })

    History { certificates: page.items, next: page.next }
  })
}
