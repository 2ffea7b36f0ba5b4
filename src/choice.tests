import ./list { parse }

const plans = """
  Free: Comments, Boards, Ads
  Pro: Boards, Comments
  Team: Audit log, Boards, Comments
  : Roadmap
  """

test "with no names, everything is drawn" { expect apply(parse(plans), []) == parse(plans) }

test "groups and items keep the input's order, and a name that's given twice counts once" {
  expect apply(parse(plans), ["Team", "Pro", "Team"])
    == parse("Pro: Comments, Boards\nTeam: Audit log, Boards, Comments")
}

test "a name is compared as names are, and the first spelling is drawn" {
  whole = parse("X: a\u{200b}\nCaf\u{e9} Pro: a, b")
  expect apply(whole, [" Cafe\u{301}\u{a0}\u{200d} Pro"]) == parse("Caf\u{e9} Pro: a\u{200b}, b")
}

test "a name that no group has is refused, with the groups" {
  name = each("pro", "Boards", "", "\u{200b}", "Pro\u{1b}")
  expect apply(parse(plans), ["Free", name]) fails UnknownGroup { name: given, groups }
    and given == name
    and groups == ["Free", "Pro", "Team"]
}

fn items_of(listed: Catalog, group: Str) -> List<Text> {
  listed.items
    .filter(item => item.groups.any(id => listed.groups[id] == group))
    .map(item => item.name)
}

type Plan = a | b | c | d | e

test "a drawn group has the items that it had, and no other item is drawn" (
  pairs: List<(Plan, u8)>,
  chosen: List<Plan>,
) {
  lines = (pairs + Plan.all.map(plan => (plan, u8(0)))).map(((plan, n)) => "{plan.name}: {n % 8}")
  whole = parse(lines.join("\n") + "\n: alone")
  names = (chosen + [Plan.c]).map(plan => "{plan.name}")
  drawn = apply(whole, names)
  expect drawn.groups == whole.groups.filter(group => names.has(group))
  for name in names { expect items_of(drawn, name) == items_of(whole, name) }
  expect drawn.items.map(item => item.name) == whole.items
    .map(item => item.name)
    .filter(item => names.any(name => items_of(whole, name).has(item)))
}
