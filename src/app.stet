// Where the user is, and how she moves about. Trials go through here too, so that the page's rows
// stay current. This module knows nothing about the screen.
import ./changes { Change }
import ./fleet { Fleet, ModelId, Trial, is_same_but_for_trials }
import ./pages { Link, Page, are_rows_of }
import ./setup { EntryId, SettingId }
import ./steps { Answer }

// The reply that's being typed, and why the last one was refused. src/questions.stet acts on it.
pub data Question { topic: Topic, typed: Text = "", complaint: Text? = none }

pub type Topic = value(SettingId) | file_name

// A page to come back to.
type Visit { page: Page, selected: Size, link: Link? }

pub type App {
  pub readonly model: ModelId = ModelId(0),
  pub readonly shows_hidden: Bool = false,
  pub readonly page: Page = :menu(none),
  pub readonly links: List<Link> = [],
  pub readonly selected: Size = 0,
  pub readonly steps: Answer? = none,  // on the page of steps
  pub question: Question? = none,
  pub notice: Text? = none,  // shown until the next key
  history: List<Visit> = [],
}

// The rows aren't left over from another page or model.
pub spec fn App.is_current(self, fleet: Fleet) -> Bool {
  are_rows_of(@links, fleet, @page, @model, @shows_hidden) and match @page {
    :steps(id) => fleet.models.get(Int(@model)) is some(model)
      and @steps == steps.find(fleet.setup, id, model.values)
    else => @steps is none
  }
}

// The page, the row, the model and the way back are the same in both.
pub spec fn is_same_place(a: App, b: App) -> Bool {
  identical(b, App { ..a, question: b.question, notice: b.notice })
}

pub fn App.new(fleet: Fleet) -> App {
  claim result.is_current(fleet)

  var app = App {}
  app.refresh(fleet, none)
  app
}

pub fn App.selected_link(self) -> Link? { try @links.get(@selected) }
pub fn App.select(edit self, row: Size) { @selected = row }
pub fn App.can_go_back(self) -> Bool { not @history.is_empty() }
pub fn App.is_typing(self) -> Bool { @question is not none or @page is :search(_) }

// Moves `step` models along, going around at the ends.
pub fn App.switch_model(edit self, fleet: Fleet, step: Int) {
  claim @is_current(fleet)

  @model = ModelId((Int(@model) + step).floor_mod(fleet.models.size))
  @refresh(fleet, @selected_link())
}

pub fn App.toggle_hidden(edit self, fleet: Fleet) {
  claim @is_current(fleet)

  @shows_hidden = not @shows_hidden
  @refresh(fleet, @selected_link())
}

pub fn App.visit(edit self, fleet: Fleet, page: Page) {
  claim @is_current(fleet)

  @history.push(Visit { page: @page, selected: @selected, link: @selected_link() })
  (@page, @selected) = (page, 0)
  @refresh(fleet, none)
}

pub fn App.search_for(edit self, fleet: Fleet, query: Str) {
  claim @is_current(fleet)

  (@page, @selected) = (:search(query), 0)
  @refresh(fleet, none)
}

pub fn App.go_back(edit self, fleet: Fleet) {
  claim if (old self).is_current(fleet) { @is_current(fleet) }

  visit = @history.pop() else return
  (@page, @selected) = (visit.page, visit.selected)
  @refresh(fleet, visit.link)
}

pub fn App.open_selected(edit self, fleet: Fleet) {
  claim if (old self).is_current(fleet) { @is_current(fleet) }

  link = @selected_link() else return
  match link {
    :entry(id) if @page is :menu(_) and fleet.setup.entries[id].kind is :menu =>
      @visit(fleet, :menu(id))
    :entry(id) if @page is :differences => @visit(fleet, :comparison(id))
    :entry(id) => @visit(fleet, :entry(id))
    :setting(id) => @visit(fleet, :setting(id))
    :fix(fix) => @visit(fleet, :setting(fix.setting))
  }
}

// Returns the page's steps, or the fix that's selected.
pub fn App.proposal(self) -> Trial? {
  if @steps is :plan(plan) { return plan.steps }

  :fix(fix) = try @selected_link() else return none
  [Change { setting: fix.setting, value: fix.value }]
}

pub fn App.try_out(edit self, edit fleet: Fleet, trial: Trial) {
  claim @is_current(fleet) and is_same_but_for_trials(old fleet, fleet, @model)

  fleet.try_out(@model, trial)
  @refresh(fleet, @selected_link())
}

pub fn App.undo_trial(edit self, edit fleet: Fleet) {
  claim @is_current(fleet) and is_same_but_for_trials(old fleet, fleet, @model)

  fleet.undo_trial(@model)
  @refresh(fleet, @selected_link())
}

// Returns the entry that the page is about, or else the one that's selected.
pub fn App.subject(self, fleet: Fleet) -> EntryId? {
  match @page {
    :entry(id) | :comparison(id) | :steps(id) => id
    :setting(id) if fleet.setup.settings[id].source is :option(entry) => entry
    :menu(_) | :setting(_) | :search(_) | :differences | :trials => if @selected_link()
        is :entry(id) {
      id
    } else {
      none
    }
  }
}

// Goes to the menu that an entry is in, and selects it there, even if it's hidden.
pub fn App.locate(edit self, fleet: Fleet, id: EntryId) {
  claim @is_current(fleet)

  if fleet.models[@model].visibility(id) == :hidden { @shows_hidden = true }
  @visit(fleet, :menu(fleet.setup.entries[id].menu))
  @refresh(fleet, :entry(id))
}

// Lists the page's links again, and selects `wanted` if it's among them.
fn App.refresh(edit self, fleet: Fleet, wanted: Link?) {
  claim @is_current(fleet)

  @steps = if @page is :steps(id) {
    steps.find(fleet.setup, id, fleet.models[@model].values)
  } else {
    none
  }

  @links = pages.links_of(fleet, @page, @model, @shows_hidden, @steps)

  // Two rows may have one link, as when an option is set twice.
  if @selected_link() is some(link) and link == wanted { return }
  @selected = @links.find_where(link => link == wanted) else min(@selected, max(@links.size - 1, 0))
}
