// The dialog that's open, which any part of the page can ask for.
import ../rules/budget { Client }
import ../rules/envelopes { Envelope }
import ./client_dialog { ClientDialog }
import ./envelope_dialog { EnvelopeDialog }
import ./spend_dialog { SpendDialog }

// A client or an envelope that's none is a new one.
pub type Task = client(Client?) | envelope(Envelope?) | spend(Envelope)

var current: Task? = none

pub fn open(chosen: Task) { @current = chosen }

fn close() { @current = none }

pub view OpenDialog() {
  shown = @current else return

  match shown {
    :client(client) => <ClientDialog key={client?.id} client={client} on.close={close()}/>
    :envelope(envelope) => <EnvelopeDialog
      key={envelope?.id}
      envelope={envelope}
      on.close={close()}
    />
    :spend(envelope) => <SpendDialog key={envelope.id} envelope={envelope} on.close={close()}/>
  }
}
