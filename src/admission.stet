// Puts the refusals that come before any handler in order: 401 and 403 by the rules in access.stet,
// then 400 by the rule in deletions.stet, and then 404. Every route's caller is admitted here, so a
// route that's added later is covered. The claims say that no check is skipped, and that nothing
// else refuses a caller.
part of access

import server/verbs
import ./deletions

data Asked { request: http.Request }
data NamedInPath { name: Name, request: http.Request }

pub Teammate is verbs.Caller<Identity> {
  checks = ["teammate"]

  fn admit(take by: SignedIn<Identity>, given: Asked, edit tx: Tx) -> Teammate {
    claim if succeeds { deletions.check_query returned _ }
    claim if fails { as_teammate failed _ or deletions.check_query failed _ }
    claim if succeeds {
      last as_teammate(by: old by) returned found and identical(found, result)
    }

    teammate = as_teammate(edit tx, by)
    deletions.check_query(given.request)
    teammate
  }
}

pub Lead is verbs.Caller<Identity> {
  checks = ["lead"]

  fn admit(take by: Staff<Identity>, given: Asked, edit tx: Tx) -> Lead {
    claim if succeeds { as_lead returned _ and deletions.check_query returned _ }
    claim if fails { as_lead failed _ or deletions.check_query failed _ }

    lead = as_lead(edit tx, by)
    deletions.check_query(given.request)
    lead
  }
}

// A lead, on a DELETE route that reads a Q from its query. With any other caller, a DELETE takes no
// parameters at all.
pub check LeadWith<Q> { pub readonly lead: Lead }

pub LeadWith<Q: http.Query> is verbs.Caller<Identity> {
  checks = ["lead"]

  fn admit(take by: Staff<Identity>, given: Asked, edit tx: Tx) -> LeadWith<Q> {
    claim if succeeds { as_lead returned _ and deletions.check_query returned _ }
    claim if fails { as_lead failed _ or deletions.check_query failed _ }

    lead = as_lead(edit tx, by)
    deletions.check_query(given.request, deletions.parameters_of<Q>)
    LeadWith { lead }
  }
}

pub SelfOrLead is verbs.Caller<Identity> {
  checks = ["self or lead"]

  fn admit(take by: MaybeStaff<Identity>, given: NamedInPath, edit tx: Tx) -> SelfOrLead {
    claim if succeeds { deletions.check_query returned _ }
    claim if fails {
      as_self_or_lead failed _ or deletions.check_query failed _ or check_engineer failed _
    }

    claim if succeeds {
      last as_self_or_lead(by: old by, name: given.name) returned found and identical(found, result)
    }

    // Someone who names themselves is never told that they don't exist.
    claim before check_engineer(_, _, _) {
      last as_self_or_lead returned found and found.acting_lead is not none
    }

    caller = as_self_or_lead(edit tx, by, given.name)
    deletions.check_query(given.request)
    if caller.acting_lead is some(lead) { check_engineer(edit tx, lead, given.name) }
    caller
  }
}
