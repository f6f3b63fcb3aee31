// The daemon's end of the socket. Only `wait` and `finish` wait for a client.
import conns { Conns }
import error
import json
import net
import sockets
import tasks
import ./protocol { Message, Reply, max_message_bytes }

// A client's message, which is owed a reply.
pub data Call { client: Int, user: Int, message: Message }

// A client that hasn't finished its line.
data Sender { user: Int, received: List<u8> = [] }

pub type Control {
  listener: net.Conn,
  clients: Conns<Int>,
  senders: Map<Int, Sender> = Map(),
  last_client: Int = 0,
}

const limits = conns.Limits {
  max_unsent_bytes: 0,
  max_connections: 64,
  idle_timeout: 10s,
  write_timeout: 30s,
}

// Whoever can connect can run commands as this user. So the socket is closed to all but this user
// and `group` before it begins to listen.
pub fn Control.listen(path: Path, group: Int?) -> Control {
  :ok(listener) = take Sockets.open(:local) else fail error.other("can't open a socket")
  if Sockets.bind(listener, net.socket_at(path), 0) is :failed(e) {
    fail error.other("can't listen at {path.display()}: {e.name}")
  }

  mode = if group is none { 0o600 } else { 0o660 }
  if Sockets.set_permissions(listener, mode, none, group) is :failed(e) {
    fail error.other("can't set the socket's permissions: {e.name}")
  }

  if Sockets.listen(listener, 128) is :failed(e) { fail error.other("can't listen: {e.name}") }
  Control { listener, clients: Conns<Int>.new(limits) }
}

// Waits until `next_call` has something to look at. It loses nothing if it's canceled.
pub fn Control.wait(edit self) { @clients.wait_and_accept([@listener.id()]) }

pub fn Control.next_call(edit self) -> Call? {
  loop {
    match take (try @clients.next()) {
      :accepted(connection, _) => @accept(connection)
      :data(client, bytes) => if @receive(client, bytes) is some(call) { return call }
      :read_closed(client) => if @senders.has(client) {
        @refuse(client, "a message has to end with a newline")
      }
      :closed(client, _) => _ = @senders.swap_remove(client)
      :writable(_) => {}
    }
  }
}

fn Control.accept(edit self, take connection: net.Conn) {
  :known(peer) = Sockets.peer_credentials(connection) else return
  @last_client += 1
  if @clients.add(@last_client, connection) { @senders[@last_client] = Sender { user: peer.user } }
}

fn Control.receive(edit self, client: Int, bytes: [u8]) -> Call? {
  var sender = try @senders.swap_remove(client)
  (piece, rest) = bytes.cut('\n')
  sender.received.extend(piece)
  if sender.received.size > max_message_bytes {
    @refuse(client, "the message is too long")
    return none
  }

  if rest is none {
    @senders[client] = sender
    return none
  }

  message = json.decode_strict<Message>(sender.received) catch e {
    @refuse(client, "{e}")
    return none
  }

  Call { client, user: sender.user, message }
}

fn Control.refuse(edit self, client: Int, reason: Str) {
  @reply(client, :refused(protocol.Reason { reason }))
}

pub fn Control.reply(edit self, client: Int, reply: Reply) {
  // This is the connection's only write, so it can only fail if the client has gone.
  _ = @clients.send(client, json.encode(reply) + "\n")
  @clients.close(client)
  _ = @senders.swap_remove(client)
}

// Hangs up on those who are still sending, and gives the others a moment to take their replies.
pub fn Control.finish(edit self) {
  for client, _ in @senders { @clients.abort(client) }
  tasks.limit_waits(1s, () => {
    while not @clients.is_empty() and not tasks.is_canceled() {
      if @clients.next() is none { @clients.wait() }
    }
  })
}
