// Decides what's left to sort out once the changes are made, and what might be done about it.
import ./cables { CableAdvice, Cabled }
import ./findings { Findings }
import ./plans { Plan }
import ./rig { Duplicate, Link, Rig }

pub type Remedy = answer_query | ask_house | sort_out_duplicate | try_ladder | none_found

pub type Leftover =
  | duplicate(Duplicate, Remedy)
  | connection(Link, Remedy)
  | separate_runs(Link, CableAdvice)

// `left` has the findings on the rig as the plan leaves it.
pub fn leftovers_of(plan: Plan, left: Findings) -> List<Leftover> {
  var leftovers = List<Leftover>()
  for duplicate in left.duplicates {
    leftovers.push(:duplicate(duplicate, remedy_for(left.rig, duplicate.holders)))
  }

  cabled = Cabled.of(left.rig, plan.rig.unlisted())
  for index, link in left.rig.links {
    leftovers.push(match left.verdicts[index] {
      :passes => continue
      :separate_runs => :separate_runs(link, cabled.advice_on(link))
      :duplicate => :connection(link, :sort_out_duplicate)
      :unsure => :connection(link, :answer_query)
      :one_way | :neither_way => :connection(link, remedy_for(left.rig, [link.first, link.second]))
    })
  }

  if plan.is_floor_only { offer_ladder(plan, edit leftovers) }
  leftovers
}

fn remedy_for(rig: Rig, involved: [Size]) -> Remedy {
  if involved.any(index => rig.devices[index].setting() is none) { return :answer_query }
  if involved.all(index => rig.devices[index].is_locked) { :ask_house } else { :none_found }
}

// Where no change was found from the floor, a ladder may help if one of the devices could be
// changed from it, or if the usual list makes the connection pass.
fn offer_ladder(plan: Plan, edit leftovers: List<Leftover>) {
  usual = plan.after_usual()
  for edit leftover in leftovers {
    match leftover {
      :duplicate(duplicate, :none_found) => if has_unlocked_aloft(plan.rig, duplicate.holders) {
        leftover = :duplicate(duplicate, :try_ladder)
      }
      :connection(link, :none_found) => {
        ends = [link.first, link.second]
        if has_unlocked_aloft(plan.rig, ends) or usual.verdict(link) is :passes {
          leftover = :connection(link, :try_ladder)
        }
      }
      else => {}
    }
  }
}

fn has_unlocked_aloft(rig: Rig, involved: [Size]) -> Bool {
  involved.any(index => rig.devices[index].needs_ladder and not rig.devices[index].is_locked)
}
