import ./deadline { Countdown }
import ./model { best_additions, given_by, kept_in, offers_in, other_losses }
import ./sketch { flags_of, id_of, sketch, team }

data Named {
  added: List<Text>,
  barred: List<Text> = [],
  stranded: List<Text> = [],
  is_fewest: Bool = true,
}

fn given_in(
  drawing: Str,
  plan: Str,
  resources: Resources,
  checks: Size? = none,
  groups: List<Text> = [],
) -> Named {
  drawn = sketch(drawing)
  request = Request { person: id_of(drawn, "ann"), resource: id_of(drawn, "#pay") }
  given = with Deadline = Countdown { left: checks } {
    give_back(drawn, request, flags_of(drawn, plan), Wanted { resources, groups })
  }

  Named {
    added: given.added.map(node => drawn.nodes[node].name).sorted(),
    barred: given.barred.map(node => drawn.nodes[node].name).sorted(),
    stranded: given.stranded.map(node => drawn.nodes[node].name).sorted(),
    is_fewest: given.is_fewest,
  }
}

test "a group isn't allowed if she never reached it, or if it leads back to the resource" {
  drawing = "ann>A A>#pay A>B B>A B>#x C>#x A>D D>#y C>#y"
  expect given_in(drawing, "ann>A", :all) == Named { added: ["D"], stranded: ["#x"] }
}

test "what a group leads to is judged after the removals" {
  drawing = "ann>A A>#pay A>B B>#x B>C ann>C C>D D>#pay D>#y"
  expect given_in(drawing, "ann>A C>D", :all) == Named { added: ["B"], stranded: ["#y"] }
}

test "only what's named and lost is wanted" {
  drawing = "ann>A A>#pay A>#w A>B B>#x A>C C>#y ann>D D>#z"
  expect given_in(drawing, "ann>A", :named(["#z", "#x", "#x"])) == Named { added: ["B"] }
}

test "if nothing can be given back, there's no search to stop" {
  expect given_in("ann>A A>#pay A>#x", "ann>A", :all, checks: 0)
    == Named { added: [], stranded: ["#x"] }
}

test "each named group that's lost is added once, even if another leads to it" {
  drawing = "ann>A A>#pay A>B B>C C>B A>D ann>D"
  expect given_in(drawing, "ann>A", :named([]), groups: ["C", "D", "B", "C"])
    == Named { added: ["B", "C"] }
}

test "a named group is barred just if it leads to the resource after the removals" {
  drawing = "ann>A A>#pay A>B B>C ann>C C>D D>#pay"
  expect given_in(drawing, "ann>A C>D", :all, groups: ["A", "B", "D"])
    == Named { added: ["B"], barred: ["A", "D"] }
  expect given_in(drawing, "ann>A ann>C", :all, groups: ["B"]) == Named { added: [], barred: ["B"] }
}

test "what a kept group gives back takes no search, but what a barred one would still does" {
  drawing = "ann>A A>#pay A>B B>#x A>C C>#x"
  expect given_in(drawing, "ann>A", :all, checks: 0, groups: ["C"]) == Named { added: ["C"] }
  expect given_in(drawing, "ann>A", :all, groups: ["A"]) == Named { added: ["B"], barred: ["A"] }
}

test "wherever the search is stopped, all that can be is given back, with no addition to spare" {
  drawing = team(each(0..100))
  plan = "ann>Team Hub>Top"
  offers = offers_in(drawing, plan)
  wanted = other_losses(drawing, plan).filter(name => name.starts_with("#"))
  most = given_by(offers, wanted, offers.keys())
  groups = each("", "G1 G2 Team").words().map(name => "{name}")
  kept = kept_in(drawing, plan, groups)
  var checks = 0
  loop {
    given = given_in(drawing, plan, :all, checks, groups)
    expect kept.all(group => given.added.has(group))
    expect given.added.all(group => offers.has(group))
    expect given_by(offers, wanted, given.added) == most
    expect given.stranded == wanted.filter(resource => not most.has(resource))
    for spared in given.added.filter(group => not kept.has(group)) {
      expect given_by(offers, wanted, given.added.filter(group => group != spared)) != most
    }

    if given.is_fewest {
      expect given.added.size == best_additions(offers, wanted, kept).size
      return
    }

    checks += 1
  }
}
