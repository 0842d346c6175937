// Where the user is, and how she moves about. This module knows nothing about the screen.
import ./fleet { Fleet, ModelId }
import ./setup { EntryId }

pub type Page =
  | menu(EntryId?)  // none is the top level
  | entry(EntryId)  // its explanation

// A row of a page, which can be selected and opened.
pub type Link = entry(EntryId)

// A page to come back to.
type Visit { page: Page, selected: Size, link: Link? }

pub type App {
  pub readonly model: ModelId = ModelId(0),
  pub readonly shows_hidden: Bool = false,
  pub readonly page: Page = :menu(none),
  pub readonly links: List<Link> = [],
  pub readonly selected: Size = 0,
  history: List<Visit> = [],
}

pub fn App.new(fleet: Fleet) -> App {
  var app = App {}
  app.refresh(fleet, none)
  app
}

pub fn App.selected_link(self) -> Link? { try @links.get(@selected) }
pub fn App.select(edit self, row: Size) { @selected = row }
pub fn App.can_go_back(self) -> Bool { not @history.is_empty() }

// Moves `step` models along, going around at the ends.
pub fn App.switch_model(edit self, fleet: Fleet, step: Int) {
  @model = ModelId((Int(@model) + step).floor_mod(fleet.models.size))
  @refresh(fleet, @selected_link())
}

pub fn App.toggle_hidden(edit self, fleet: Fleet) {
  @shows_hidden = not @shows_hidden
  @refresh(fleet, @selected_link())
}

pub fn App.visit(edit self, fleet: Fleet, page: Page) {
  @history.push(Visit { page: @page, selected: @selected, link: @selected_link() })
  (@page, @selected) = (page, 0)
  @refresh(fleet, none)
}

pub fn App.go_back(edit self, fleet: Fleet) {
  visit = @history.pop() else return
  (@page, @selected) = (visit.page, visit.selected)
  @refresh(fleet, visit.link)
}

pub fn App.open_selected(edit self, fleet: Fleet) {
  :entry(id) = @selected_link() else return
  @visit(fleet, if fleet.setup.entries[id].kind is :menu { :menu(id) } else { :entry(id) })
}

// Lists the page's links again, and selects `wanted` if it's among them.
fn App.refresh(edit self, fleet: Fleet, wanted: Link?) {
  @links = @list_links(fleet)
  @selected = @links.find_where(link => link == wanted) else min(@selected, max(@links.size - 1, 0))
}

fn App.list_links(self, fleet: Fleet) -> List<Link> {
  model = fleet.models[@model]
  match @page {
    :menu(menu) => fleet.setup.entries_in(menu)
      .filter(id => @shows_hidden or model.visibility(id) != :hidden)
      .map(id => Link.entry(id))
    :entry(_) => []
  }
}
