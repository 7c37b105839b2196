// The sender's JSON routes.
import json { Json }
import server/http { Created, Reply, Request, Response, SignedIn }
import server/verbs { Verbs }
import ./fields { Title }
import ./packet { Packet, Person, Refusal }
import ./refusals
import ./state { database }

pub fn add_routes(edit router: http.Router<Text>) { router.write("POST /packets", create) }

data NewPacket is Json { title: Title, groups: List<List<Person>> }
data PacketView is Json { id: Text, title: Text }

fn create(caller: SignedIn<Text>, request: Request, new: NewPacket) -> Response {
  packet = Packet(new.title, new.groups) catch Refusal(why) { fail refusals.to_error(why) }
  database.write(request, caller, (state, tx) => {
    id = tx.new_id()
    state.packets.insert((tx.user_id, id), packet)
    Created(PacketView { id, title: packet.title }).respond()
  })
}
