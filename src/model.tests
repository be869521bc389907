// A slow and obvious version of the spec, which calls none of the program's code. It works on the
// arrows of a sketch, where ann is to lose #pay.
data Arrow { from: Text, to: Text }

fn arrows_in(drawing: Str) -> List<Arrow> {
  drawing.words().map(word => {
    (from, some(to)) = word.cut('>') else panic("an arrow has a >")
    Arrow { from, to }
  })
}

fn is_membership(arrow: Arrow) -> Bool { not arrow.to.starts_with("#") }

// One chain to each name that `user` reaches.
fn chains_from(arrows: [Arrow], user: Str) -> Map<Text, List<Arrow>> {
  var chains = Map<Text, List<Arrow>>()
  chains[user] = []
  loop {
    arrow = arrows.first_where(each => chains.has(each.from) and not chains.has(each.to))
      else return chains
    chains[arrow.to] = chains[arrow.from] + [arrow]
  }
}

fn resources_of(arrows: [Arrow], user: Str) -> List<Text> {
  chains_from(arrows, user).keys().filter(name => name.starts_with("#")).sorted()
}

fn others_in(arrows: [Arrow]) -> Set<Text> {
  Set.of(arrows.map(arrow => arrow.from).filter(name => name[0] is 'b'..='z'))
}

fn spares_others(before: [Arrow], after: [Arrow]) -> Bool {
  others_in(before).all(user => resources_of(before, user) == resources_of(after, user))
}

// Whether at most `budget` more removals make an acceptable plan. One of them has to be on any
// chain that's left, and no removal gives anyone an access back.
fn can_finish(before: [Arrow], after: [Arrow], budget: Int) -> Bool {
  chains = chains_from(after, "ann")
  chain = chains.get("#pay") else return spares_others(before, after)
  budget > 0 and spares_others(before, after) and chain.any(arrow => {
    is_membership(arrow) and can_finish(before, after.filter(each => each != arrow), budget - 1)
  })
}

// Ann's own memberships that lead to #pay.
pub fn own_memberships_in(drawing: Str) -> Text {
  arrows = arrows_in(drawing)
  arrows
    .filter(arrow => arrow.from == "ann" and resources_of(arrows, arrow.to).has("#pay"))
    .map(arrow => "{arrow.from}>{arrow.to}")
    .join(" ")
}

// What makes the plan unacceptable, if anything.
pub fn harm_in(drawing: Str, plan: Str) -> Text? {
  before = arrows_in(drawing)
  removals = arrows_in(plan)
  after = before.filter(arrow => not removals.has(arrow))
  if not removals.all(arrow => before.has(arrow) and is_membership(arrow)) {
    "it removes what isn't a membership"
  } else if resources_of(after, "ann").has("#pay") {
    "ann still has access"
  } else if not spares_others(before, after) {
    "someone else's access changes"
  } else {
    none
  }
}

// What's wrong with the plan, if anything.
pub fn fault_in(drawing: Str, plan: Str) -> Text? {
  before = arrows_in(drawing)
  removals = arrows_in(plan)
  own_count = own_memberships_in(drawing).words().count()
  if harm_in(drawing, plan) is some(harm) {
    harm
  } else if removals.size > 0 and can_finish(before, before, removals.size - 1) {
    "there's a shorter plan"
  } else if removals.any(arrow => arrow.from != "ann") and removals.size == own_count {
    "her own memberships would do as well"
  } else {
    none
  }
}

// The groups and resources that ann reaches before the plan and not after it, apart from #pay.
pub fn other_losses(drawing: Str, plan: Str) -> List<Text> {
  before = arrows_in(drawing)
  removals = arrows_in(plan)
  after = chains_from(before.filter(arrow => not removals.has(arrow)), "ann")
  chains_from(before, "ann").keys().filter(name => name != "#pay" and not after.has(name)).sorted()
}

// Each other user who reaches a group before the plan and not after it, such as "bob>B".
pub fn dropouts_in(drawing: Str, plan: Str) -> List<Text> {
  before = arrows_in(drawing)
  removals = arrows_in(plan)
  after = before.filter(arrow => not removals.has(arrow))
  var found = List<Text>()
  for user in others_in(before) {
    for name, _ in chains_from(before, user) {
      if not name.starts_with("#") and not chains_from(after, user).has(name) {
        found.push("{user}>{name}")
      }
    }
  }

  found.sorted()
}

fn arrows_after(drawing: Str, plan: Str) -> List<Arrow> {
  removals = arrows_in(plan)
  arrows_in(drawing).filter(arrow => not removals.has(arrow))
}

// Each group that ann may be added to after the plan, and the lost resources that it gives back.
pub fn offers_in(drawing: Str, plan: Str) -> Map<Text, List<Text>> {
  lost = other_losses(drawing, plan)
  var offers = Map<Text, List<Text>>()
  for name in chains_from(arrows_in(drawing), "ann").keys().sorted() {
    resources = resources_of(arrows_after(drawing, plan), name)
    if name[0] is 'A'..='Z' and not resources.has("#pay") {
      offers[name] = resources.filter(resource => lost.has(resource))
    }
  }

  offers
}

// The groups that are granted the resource, and that ann reaches before the plan.
pub fn givers_in(drawing: Str, resource: Str) -> List<Text> {
  arrows = arrows_in(drawing)
  chains_from(arrows, "ann")
    .keys()
    .filter(name => arrows.has(Arrow { from: name, to: resource }))
    .sorted()
}

// The wanted resources that these additions give back.
pub fn given_by(offers: Map<Text, List<Text>>, wanted: [Text], groups: [Text]) -> List<Text> {
  wanted.filter(resource => groups.any(group => offers[group].has(resource)))
}

// The named groups that the plan costs ann, and that she may be added to.
pub fn kept_in(drawing: Str, plan: Str, named: [Text]) -> List<Text> {
  offers = offers_in(drawing, plan)
  other_losses(drawing, plan).filter(name => named.has(name) and offers.has(name))
}

// Tries every choice of additions that has the kept groups, for the first of the fewest that give
// as much as all would.
pub fn best_additions(offers: Map<Text, List<Text>>, wanted: [Text], kept: [Text]) -> List<Text> {
  most = given_by(offers, wanted, offers.keys())
  var choices: List<List<Text>> = [[]]
  for group, _ in offers { choices += choices.map(choice => choice + [group]) }
  choices.retain(choice => kept.all(group => choice.has(group)))
  choices.retain(choice => given_by(offers, wanted, choice) == most)
  choices.min_by(choice => (choice.size, choice[..])) else panic("all of them would do")
}

test "the model finds each kind of fault" {
  drawing = "ann>A ann>B A>C B>C C>D D>E E>#pay bob>D"
  expect fault_in(drawing, "C>D") is none
  expect fault_in(drawing, "E>#pay") == "it removes what isn't a membership"
  expect fault_in(drawing, "ann>A") == "ann still has access"
  expect fault_in(drawing, "D>E") == "someone else's access changes"
  expect fault_in(drawing, "ann>A ann>B") == "there's a shorter plan"
  expect fault_in("ann>A A>B B>#pay", "A>B") == "her own memberships would do as well"
}
