// The stockroom's routes.
import error
import json { Json }
import server/http { Request, Response, SignedIn, Staff }
import server/verbs { Verbs }
import /src/amounts { MgChange, Share }
import /src/names { Name }
import /src/state { database }
import /src/stock { Entry, Material }
import /src/stockroom
import ./paging { Page, Paging }

pub fn add_routes(edit router: http.Router<Text>) {
  router.read("GET /materials", list)
  router.write("POST /materials", add)
  router.read("GET /materials/:name", show)
  router.read("GET /materials/:name/ledger", list_ledger)
  router.write("POST /materials/:name/ledger", adjust)
  router.write("PUT /materials/:name/trial-share", mark_scarce)
  router.write("DELETE /materials/:name/trial-share", mark_plentiful)
}

data MaterialView is Json {
  name: Text,
  on_hand_mg: Int,
  reserved_mg: Int,
  free_mg: Int,
  trial_share_percent: Share?,
}

fn view(name: Str, material: Material) -> MaterialView {
  MaterialView {
    name,
    on_hand_mg: material.on_hand,
    reserved_mg: material.reserved,
    free_mg: material.free(),
    trial_share_percent: material.trial_share,
  }
}

fn list(_: SignedIn<Text>, request: Request, wanted: Paging) -> Page<MaterialView> {
  database.read(request, state => {
    paging.of(state.materials.all().page(wanted.from, wanted.limit, (name, row) => view(name, row)))
  })
}

fn show(_: SignedIn<Text>, name: Name) -> MaterialView {
  view(name, error.found(database.state().materials.get(name)))
}

data NewMaterial is Json { name: Name }

fn add(leader: Staff<Text>, request: Request, new: NewMaterial) -> Response {
  database.write(request, leader, (state, _) => {
    if state.materials.has(new.name) { fail error.conflict("that name is in use", code: "taken") }
    stockroom.add_material(edit state, new.name)
    http.json_of(201, view(new.name, Material {}))
  })
}

data TrialShare is Json { percent: Share }

fn mark_scarce(leader: Staff<Text>, request: Request, name: Name, share: TrialShare) -> Response {
  set_trial_share(leader, request, name, share.percent)
}

fn mark_plentiful(leader: Staff<Text>, request: Request, name: Name) -> Response {
  set_trial_share(leader, request, name, none)
}

fn set_trial_share(leader: Staff<Text>, request: Request, name: Name, share: Share?) -> Response {
  database.write(request, leader, (state, _) => {
    material = Material { ..error.found(state.materials.get(name)), trial_share: share }
    state.materials.put(name, material)
    http.json_of(200, view(name, material))
  })
}

data EntryView is Json {
  change_mg: Int,
  cause: Text,
  note: Text? = none,
  run: Text? = none,
  author: Text,
  at: Moment,
}

fn entry_view(entry: Entry) -> EntryView {
  Entry { change: change_mg, author, at, .. } = entry
  match entry.cause {
    :adjusted(note) => EntryView { change_mg, cause: "adjusted", note, author, at }
    :used(run) => EntryView { change_mg, cause: "used", run, author, at }
    :made(run) => EntryView { change_mg, cause: "made", run, author, at }
  }
}

fn list_ledger(_: SignedIn<Text>, request: Request, name: Name, wanted: Paging) -> Page<EntryView> {
  database.read(request, state => {
    _ = error.found(state.materials.get(name))
    entries = state.ledger.all_with_key(it => it.material, name)
    paging.of(entries.page(wanted.from, wanted.limit, (_, entry) => entry_view(entry)))
  })
}

type Note = Text where it.size <= 4_000
data Adjustment is Json { change_mg: MgChange, note: Note = "" }

// A delivery, a shipment, a spill or a correction after weighing.
fn adjust(leader: Staff<Text>, request: Request, name: Name, adjustment: Adjustment) -> Response {
  database.write(request, leader, (state, tx) => {
    stockroom.book(edit state, edit tx, name, adjustment.change_mg, :adjusted(adjustment.note))
    http.json_of(201, view(name, state.material(name)))
  })
}
