// The stockroom's routes.
import error
import json { Json }
import server/http { Request, Response, SignedIn, Staff }
import server/verbs { Verbs }
import /src/names { Name }
import /src/state { database }
import /src/stock { Material }

pub fn add_routes(edit router: http.Router<Text>) { router.write("POST /materials", add) }

data MaterialView is Json { name: Text, on_hand_mg: Int }

fn view(name: Str, material: Material) -> MaterialView {
  MaterialView { name, on_hand_mg: material.on_hand }
}

data NewMaterial is Json { name: Name }

fn add(leader: Staff<Text>, request: Request, new: NewMaterial) -> Response {
  database.write(request, leader, (state, _) => {
    if state.materials.has(new.name) { fail error.conflict("that name is in use", code: "taken") }
    state.materials.insert(new.name, Material {})
    http.json_of(201, view(new.name, Material {}))
  })
}
