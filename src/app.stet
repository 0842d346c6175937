// Where the user is, and how she moves about. This module knows nothing about the screen.
import ./changes { Change }
import ./condition { Values }
import ./explanation { is_responsible_menu, is_responsible_setting }
import ./exporting
import ./fixes { Fix }
import ./fleet { Fleet, Model, ModelId, Trial, differs, is_same_but_for_trials }
import ./saved_settings
import ./search
import ./setup { EntryId, SettingId, Setup }
import ./steps { Answer, Plan }
import ./visibility { verdict }

pub type Page =
  | menu(EntryId?)  // none is the top level
  | entry(EntryId)  // its explanation
  | setting(SettingId)
  | search(query: Text)
  | comparison(EntryId)
  | differences
  | steps(EntryId)
  | trials  // what they've changed

// A row of a page, which can be selected and opened.
pub type Link = entry(EntryId) | setting(SettingId) | fix(Fix)

// The answer that's being typed, and why the last one was refused.
pub data Question { topic: Topic, typed: Text = "", complaint: Text? = none }

pub type Topic = value(SettingId) | file_name

// A page to come back to.
type Visit { page: Page, selected: Size, link: Link? }

pub type App {
  pub readonly model: ModelId = ModelId(0),
  pub readonly shows_hidden: Bool = false,
  pub readonly page: Page = :menu(none),
  pub readonly links: List<Link> = [],
  pub readonly selected: Size = 0,
  pub readonly steps: Answer? = none,  // on the page of steps
  pub question: Question? = none,
  pub notice: Text? = none,  // shown until the next key
  history: List<Visit> = [],
}

// Says which rows a page has. Those of a setting, a comparison and the steps are only tested.
pub spec fn are_rows_of(
  links: [Link],
  fleet: Fleet,
  page: Page,
  model: ModelId,
  shows_hidden: Bool,
) -> Bool {
  setup = fleet.setup
  chosen = fleet.models.get(Int(model)) else return false
  match page {
    :menu(menu) => every id: EntryId {
      links.has(:entry(id))
        == (setup.entries.get(Int(id)) is some(entry)
          and entry.menu == menu
          and (shows_hidden or verdict(setup, id, chosen.values) != :hidden))
    }
    :entry(id) => are_causes_and_fixes(links, setup, id, chosen.values)
    :search(query) => every id: EntryId {
      links.has(:entry(id)) == search.entries(setup, query).has(id)
    }
    :differences => every id: EntryId {
      links.has(:entry(id)) == (Int(id) < setup.entries.size and differs(fleet, id))
    }
    :trials => are_changes(links, setup, chosen)
    :setting(_) | :comparison(_) | :steps(_) => true
  }
}

spec fn are_changes(links: [Link], setup: Setup, model: Model) -> Bool {
  (every id: SettingId {
    links.has(:setting(id))
      == (Int(id) < setup.settings.size and model.values.get(id) != model.saved.get(id))
  })
    and every id: EntryId {
      links.has(:entry(id))
        == (Int(id) < setup.entries.size
          and verdict(setup, id, model.values) != verdict(setup, id, model.saved))
    }
}

spec fn are_causes_and_fixes(links: [Link], setup: Setup, id: EntryId, values: Values) -> Bool {
  every link: Link {
    links.has(link) == match link {
      :setting(setting) => is_responsible_setting(setup, id, values, setting)
      :entry(menu) => is_responsible_menu(setup, id, values, menu)
      :fix(fix) => fixes.find(setup, id, values).has(fix)
    }
  }
}

// The rows aren't left over from another page or model.
pub spec fn App.is_current(self, fleet: Fleet) -> Bool {
  are_rows_of(@links, fleet, @page, @model, @shows_hidden) and match @page {
    :steps(id) => fleet.models.get(Int(@model)) is some(model)
      and @steps == steps.find(fleet.setup, id, model.values)
    else => @steps is none
  }
}

pub fn App.new(fleet: Fleet) -> App {
  claim result.is_current(fleet)

  var app = App {}
  app.refresh(fleet, none)
  app
}

pub fn App.selected_link(self) -> Link? { try @links.get(@selected) }
pub fn App.select(edit self, row: Size) { @selected = row }
pub fn App.can_go_back(self) -> Bool { not @history.is_empty() }
pub fn App.is_typing(self) -> Bool { @question is not none or @page is :search(_) }

// Moves `step` models along, going around at the ends.
pub fn App.switch_model(edit self, fleet: Fleet, step: Int) {
  claim @is_current(fleet)

  @model = ModelId((Int(@model) + step).floor_mod(fleet.models.size))
  @refresh(fleet, @selected_link())
}

pub fn App.toggle_hidden(edit self, fleet: Fleet) {
  claim @is_current(fleet)

  @shows_hidden = not @shows_hidden
  @refresh(fleet, @selected_link())
}

pub fn App.visit(edit self, fleet: Fleet, page: Page) {
  claim @is_current(fleet)

  @history.push(Visit { page: @page, selected: @selected, link: @selected_link() })
  (@page, @selected) = (page, 0)
  @refresh(fleet, none)
}

pub fn App.search_for(edit self, fleet: Fleet, query: Str) {
  claim @is_current(fleet)

  (@page, @selected) = (:search(query), 0)
  @refresh(fleet, none)
}

pub fn App.go_back(edit self, fleet: Fleet) {
  claim if (old self).is_current(fleet) { @is_current(fleet) }

  visit = @history.pop() else return
  (@page, @selected) = (visit.page, visit.selected)
  @refresh(fleet, visit.link)
}

pub fn App.open_selected(edit self, fleet: Fleet) {
  claim if (old self).is_current(fleet) { @is_current(fleet) }

  link = @selected_link() else return
  match link {
    :entry(id) if @page is :menu(_) and fleet.setup.entries[id].kind is :menu =>
      @visit(fleet, :menu(id))
    :entry(id) if @page is :differences => @visit(fleet, :comparison(id))
    :entry(id) => @visit(fleet, :entry(id))
    :setting(id) => @visit(fleet, :setting(id))
    :fix(fix) => @visit(fleet, :setting(fix.setting))
  }
}

// Returns the page's steps, or the fix that's selected.
pub fn App.proposal(self) -> Trial? {
  if @steps is :plan(plan) { return plan.steps }

  :fix(fix) = try @selected_link() else return none
  [Change { setting: fix.setting, value: fix.value }]
}

pub fn App.try_out(edit self, edit fleet: Fleet, trial: Trial) {
  claim @is_current(fleet) and is_same_but_for_trials(old fleet, fleet, @model)

  fleet.try_out(@model, trial)
  @refresh(fleet, @selected_link())
}

// Tries the value that was typed, or asks again if the setting doesn't allow it.
pub fn App.answer(edit self, edit fleet: Fleet, setting: SettingId, typed: Str) {
  claim if (old self).is_current(old fleet) { @is_current(fleet) }
  claim is_same_but_for_trials(old fleet, fleet, @model)

  if typed.is_blank() { return }

  value = saved_settings.parse_value(typed, fleet.setup.settings[setting].domain)
  if value is none and typed.trim() != "?" {
    @question = Question { topic: :value(setting), complaint: "`{typed.trim()}` isn't allowed." }
    return
  }

  @question = none
  @try_out(edit fleet, [Change { setting, value }])
}

pub fn App.undo_trial(edit self, edit fleet: Fleet) {
  claim @is_current(fleet) and is_same_but_for_trials(old fleet, fleet, @model)

  fleet.undo_trial(@model)
  @refresh(fleet, @selected_link())
}

// Writes the model's values to a new file, or asks again if that can't be done.
pub fn App.export(edit self, fleet: Fleet, name: Str) {
  // It announces a file only if the present model was saved under that name.
  claim if @notice != old @notice {
    any exporting.save(saved, setup, path) returned _ {
      identical(saved, fleet.models[@model].value)
        and identical(setup, fleet.setup.value)
        and path == name
    }
  }

  // The page, the row, the model and the way back stay as they were.
  claim identical(self, App { ..old self, question: @question, notice: @notice })

  if name.is_empty() { return }

  model = fleet.models[@model]
  exporting.save(model, fleet.setup, name) catch e {
    @question = Question { topic: :file_name, complaint: "Can't write {e.unquoted()}." }
    return
  }

  (@question, @notice) = (none, "Exported {model.name} to {name}")
}

// Returns the entry that the page is about, or else the one that's selected.
pub fn App.subject(self, fleet: Fleet) -> EntryId? {
  match @page {
    :entry(id) | :comparison(id) | :steps(id) => id
    :setting(id) if fleet.setup.settings[id].source is :option(entry) => entry
    :menu(_) | :setting(_) | :search(_) | :differences | :trials => if @selected_link()
        is :entry(id) {
      id
    } else {
      none
    }
  }
}

// Goes to the menu that an entry is in, and selects it there, even if it's hidden.
pub fn App.locate(edit self, fleet: Fleet, id: EntryId) {
  claim @is_current(fleet)

  if fleet.models[@model].visibility(id) == :hidden { @shows_hidden = true }
  @visit(fleet, :menu(fleet.setup.entries[id].menu))
  @refresh(fleet, :entry(id))
}

// Lists the page's links again, and selects `wanted` if it's among them.
fn App.refresh(edit self, fleet: Fleet, wanted: Link?) {
  claim @is_current(fleet)

  @steps = if @page is :steps(id) {
    steps.find(fleet.setup, id, fleet.models[@model].values)
  } else {
    none
  }

  @links = @list_links(fleet)

  // Two rows may have one link, as when an option is set twice.
  if @selected_link() is some(link) and link == wanted { return }
  @selected = @links.find_where(link => link == wanted) else min(@selected, max(@links.size - 1, 0))
}

fn App.list_links(self, fleet: Fleet) -> List<Link> {
  claim are_rows_of(result, fleet, @page, @model, @shows_hidden)

  model = fleet.models[@model]
  match @page {
    :menu(menu) => fleet.setup.entries_in(menu)
      .filter(id => @shows_hidden or model.visibility(id) != :hidden)
      .map(id => Link.entry(id))
    :entry(id) => entry_links(fleet.setup, id, model)
    :setting(id) => setting_links(fleet.setup, id)
    :comparison(id) => comparison_links(fleet.setup, id)
    :differences =>
      fleet.setup.entries_where(id => fleet.visibility_differs(id)).map(id => Link.entry(id))
    :steps(_) => match @steps {
      :plan(plan) => plan_links(fleet.setup, plan)
      :unsure(missing) => missing.map(id => Link.setting(id))
      else => []
    }
    :trials => trial_links(fleet.setup, model)
    :search(query) => search.entries(fleet.setup, query).map(id => Link.entry(id))
      + search.settings_outside_menus(fleet.setup, query).map(id => Link.setting(id))
  }
}

fn entry_links(setup: Setup, id: EntryId, model: Model) -> List<Link> {
  proved require model.is_for(setup)
  claim are_causes_and_fixes(result, setup, id, model.values)

  settings =
    explanation.responsible_settings(setup, id, model).map(setting => Link.setting(setting))
  menus = explanation.responsible_menus(setup, id, model).map(menu => Link.entry(menu))
  settings + menus + fixes.find(setup, id, model.values).map(fix => Link.fix(fix))
}

// A step leads to its option.
fn plan_links(setup: Setup, plan: Plan) -> List<Link> {
  options = plan.steps.map(step => {
    :option(entry) = setup.settings[step.setting].source else panic("a step sets an option")
    Link.entry(entry)
  })

  options + plan.side_effects.map(effect => Link.entry(effect.entry))
}

fn trial_links(setup: Setup, model: Model) -> List<Link> {
  proved require model.is_for(setup)
  claim are_changes(result, setup, model)

  var links = List<Link>()
  for id: SettingId, _ in setup.settings {
    if model.values.get(id) != model.saved.get(id) { links.push(:setting(id)) }
  }

  for id: EntryId, _ in setup.entries {
    if model.visibility(id) != visibility.of(setup, id, model.saved) { links.push(:entry(id)) }
  }

  links
}

// A setting's own option comes first, if it has one.
fn setting_links(setup: Setup, id: SettingId) -> List<Link> {
  var entries = Set<EntryId>()
  if setup.settings[id].source is :option(own) { entries.add(own) }
  entries.extend(setup.readers_of(id))
  entries.keys().map(entry => Link.entry(entry))
}

// The entry comes first, and then each setting that its conditions or its menus' read.
fn comparison_links(setup: Setup, id: EntryId) -> List<Link> {
  read = visibility.rules_on_trail(setup, id).flat_map(cause => cause.rule.condition.settings())
  [Link.entry(id)] + Set.of(read).keys().map(setting => Link.setting(setting))
}
