// What a letter must ask for: a section for each garment, with a line for each kind that's lacking.
part of letter

pub data Section { key garment: Garment, needs: List<Need> }

pub spec fn lines_of(sections: [Section]) -> [Need] { sections.flat_map(section => section.needs) }

// Whether a letter has to ask for this request. Whatever else is chosen holds for each garment.
spec fn is_wanted(plan: Plan, filter: Filter, garments: [Garment], request: Int) -> Bool {
  plan.requests.get(request) is some(found)
    and plan.promised[request] is none
    and garments.has(found.kind.garment)
    and Filter { ..filter, garment: found.kind.garment }.has_request(found)
}

spec fn count_wanted(plan: Plan, filter: Filter, garments: [Garment]) -> Int {
  range_list(0, plan.requests.size).count(at => is_wanted(plan, filter, garments, at))
}

spec fn count_wanted_of(plan: Plan, filter: Filter, garments: [Garment], kind: Kind) -> Int {
  range_list(0, plan.requests.size)
    .count(at => is_wanted(plan, filter, garments, at) and plan.requests[at].kind == kind)
}

// The quantities equal the unmet requests, both in all and kind by kind.
spec fn adds_up(lines: [Need], plan: Plan, filter: Filter, garments: [Garment]) -> Bool {
  lines.sum(need => need.quantity) == count_wanted(plan, filter, garments) and every kind: Kind {
    lines.sum(need => needs.quantity_of(need, kind))
      == count_wanted_of(plan, filter, garments, kind)
  }
}

// Each line is under its own garment's heading, and has all who wait for its kind.
spec fn is_exact(section: Section, plan: Plan, filter: Filter) -> Bool {
  section.needs.size > 0
    and section.needs.sum(need => need.quantity)
      == tally.count_unmet(plan, Filter { ..filter, garment: section.garment })
    and every need in section.needs {
      need.kind.garment == section.garment
        and need.quantity > 0
        and needs.is_exact(need, plan, Filter { ..filter, garment: section.garment })
    }
}

fn sections_for(plan: Plan, filter: Filter, garments: [Garment]) -> List<Section> {
  proved require garments.all_distinct(garment => garment)
  claim adds_up(lines_of(result), plan, filter, garments)
  claim every section in result { is_exact(section, plan, filter) }
  claim result.size <= garments.size
  claim result.is_empty() == (count_wanted(plan, filter, garments) == 0)

  var sections = List<Section>()
  for at, garment in garments {
    invariant adds_up(lines_of(sections), plan, filter, garments[..at])
    invariant every section in sections { is_exact(section, plan, filter) }
    invariant sections.is_empty() == (count_wanted(plan, filter, garments[..at]) == 0)

    lines = needs.of(plan, Filter { ..filter, garment })
    proof one_more_garment(plan, filter, garments[..at], garment)
    prove garments[..at + 1] == garments[..at] + [garment]
    spec expected = lines_of(sections) + lines
    if not lines.is_empty() { sections.push(Section { garment, needs: lines }) }
    prove lines_of(sections) == expected
  }

  sections
}

// No request is for two garments, so their counts add up.
proof fn one_more_garment(plan: Plan, filter: Filter, done: [Garment], garment: Garment) {
  require not done.has(garment)
  claim count_wanted(plan, filter, done + [garment])
    == count_wanted(plan, filter, done) + tally.count_unmet(plan, Filter { ..filter, garment })
  claim every kind: Kind {
    count_wanted_of(plan, filter, done + [garment], kind)
      == count_wanted_of(plan, filter, done, kind)
        + needs.count_unmet_of(plan, Filter { ..filter, garment }, kind)
  }
}
