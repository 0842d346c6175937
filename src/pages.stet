// The pages, and which rows each one has. This module knows nothing about the screen.
import ./condition { Values }
import ./explanation { is_responsible_menu, is_responsible_setting }
import ./fixes { Fix }
import ./fleet { Fleet, Model, ModelId, differs }
import ./search
import ./setup { EntryId, SettingId, Setup }
import ./steps { Answer, Plan, SideEffect }
import ./visibility { verdict }

pub type Page =
  | menu(EntryId?)  // none is the top level
  | entry(EntryId)  // its explanation
  | setting(SettingId)
  | search(query: Text)
  | comparison(EntryId)
  | differences
  | steps(EntryId)
  | trials  // what they've changed

// A row of a page, which can be selected and opened.
pub type Link = entry(EntryId) | setting(SettingId) | fix(Fix)

// What a row on the page of steps is about. `at` is a position in the plan's steps.
pub type PlanRow = step(at: Size, option: EntryId) | side_effect(SideEffect)

// Says which rows a page has. Those of a setting, a comparison and the steps are only tested.
pub spec fn are_rows_of(
  links: [Link],
  fleet: Fleet,
  page: Page,
  model: ModelId,
  shows_hidden: Bool,
) -> Bool {
  setup = fleet.setup
  chosen = fleet.models.get(Int(model)) else return false
  match page {
    :menu(menu) => every id: EntryId {
      links.has(:entry(id))
        == (setup.entries.get(Int(id)) is some(entry)
          and entry.menu == menu
          and (shows_hidden or verdict(setup, id, chosen.values) != :hidden))
    }
    :entry(id) => are_causes_and_fixes(links, setup, id, chosen.values)
    :search(query) => every id: EntryId {
      links.has(:entry(id)) == search.entries(setup, query).has(id)
    }
    :differences => every id: EntryId {
      links.has(:entry(id)) == (Int(id) < setup.entries.size and differs(fleet, id))
    }
    :trials => are_changes(links, setup, chosen)
    :setting(_) | :comparison(_) | :steps(_) => true
  }
}

spec fn are_changes(links: [Link], setup: Setup, model: Model) -> Bool {
  (every id: SettingId {
    links.has(:setting(id))
      == (Int(id) < setup.settings.size and model.values.get(id) != model.saved.get(id))
  })
    and every id: EntryId {
      links.has(:entry(id))
        == (Int(id) < setup.entries.size
          and verdict(setup, id, model.values) != verdict(setup, id, model.saved))
    }
}

spec fn are_causes_and_fixes(links: [Link], setup: Setup, id: EntryId, values: Values) -> Bool {
  every link: Link {
    links.has(link) == match link {
      :setting(setting) => is_responsible_setting(setup, id, values, setting)
      :entry(menu) => is_responsible_menu(setup, id, values, menu)
      :fix(fix) => fixes.find(setup, id, values).has(fix)
    }
  }
}

// Returns a page's rows. The page of steps needs `answer`, which is what their search found.
pub fn links_of(
  fleet: Fleet,
  page: Page,
  chosen: ModelId,
  shows_hidden: Bool,
  answer: Answer?,
) -> List<Link> {
  claim are_rows_of(result, fleet, page, chosen, shows_hidden)

  model = fleet.models[chosen]
  match page {
    :menu(menu) => fleet.setup.entries_in(menu)
      .filter(id => shows_hidden or model.visibility(id) != :hidden)
      .map(id => Link.entry(id))
    :entry(id) => entry_links(fleet.setup, id, model)
    :setting(id) => setting_links(fleet.setup, id)
    :comparison(id) => comparison_links(fleet.setup, id)
    :differences =>
      fleet.setup.entries_where(id => fleet.visibility_differs(id)).map(id => Link.entry(id))
    :steps(_) => match answer {
      :plan(plan) => plan_links(fleet.setup, plan)
      :unsure(missing) => missing.map(id => Link.setting(id))
      else => []
    }
    :trials => trial_links(fleet.setup, model)
    :search(query) => search.entries(fleet.setup, query).map(id => Link.entry(id))
      + search.settings_outside_menus(fleet.setup, query).map(id => Link.setting(id))
  }
}

fn entry_links(setup: Setup, id: EntryId, model: Model) -> List<Link> {
  proved require model.is_for(setup)
  claim are_causes_and_fixes(result, setup, id, model.values)

  settings =
    explanation.responsible_settings(setup, id, model).map(setting => Link.setting(setting))
  menus = explanation.responsible_menus(setup, id, model).map(menu => Link.entry(menu))
  settings + menus + fixes.find(setup, id, model.values).map(fix => Link.fix(fix))
}

// A step leads to its option, and a side effect to its entry.
fn plan_links(setup: Setup, plan: Plan) -> List<Link> {
  List.filled_by(plan.steps.size + plan.side_effects.size, row => match plan_row(setup, plan, row) {
    :step(_, option) => Link.entry(option)
    :side_effect(effect) => Link.entry(effect.entry)
  })
}

// The steps come first, and then the side effects.
pub fn plan_row(setup: Setup, plan: Plan, row: Size) -> PlanRow {
  step = plan.steps.get(row) else return :side_effect(plan.side_effects[row - plan.steps.size])
  :option(entry) = setup.settings[step.setting].source else panic("a step sets an option")
  :step(row, entry)
}

fn trial_links(setup: Setup, model: Model) -> List<Link> {
  proved require model.is_for(setup)
  claim are_changes(result, setup, model)

  var links = List<Link>()
  for id: SettingId, _ in setup.settings {
    if model.values.get(id) != model.saved.get(id) { links.push(:setting(id)) }
  }

  for id: EntryId, _ in setup.entries {
    if model.visibility(id) != visibility.of(setup, id, model.saved) { links.push(:entry(id)) }
  }

  links
}

// A setting's own option comes first, if it has one.
fn setting_links(setup: Setup, id: SettingId) -> List<Link> {
  var entries = Set<EntryId>()
  if setup.settings[id].source is :option(own) { entries.add(own) }
  entries.extend(setup.readers_of(id))
  entries.keys().map(entry => Link.entry(entry))
}

// The entry comes first, and then each setting that its conditions or its menus' read.
fn comparison_links(setup: Setup, id: EntryId) -> List<Link> {
  read = visibility.rules_on_trail(setup, id).flat_map(cause => cause.rule.condition.settings())
  [Link.entry(id)] + Set.of(read).keys().map(setting => Link.setting(setting))
}
