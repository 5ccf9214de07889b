// The dialog that's open, which any part of the page can ask for.
import ../rules/budget { Client }
import ../rules/envelopes { Envelope }
import ../rules/months { Month }
import ../rules/payments { Rise }
import ../rules/settings
import ../rules/spending { Entry }
import ../state
import ./backup_dialog { BackupDialog }
import ./bank_dialog { BankDialog }
import ./client_dialog { ClientDialog }
import ./envelope_dialog { EnvelopeDialog }
import ./help_dialog { HelpDialog }
import ./move_dialog { MoveDialog }
import ./payment_dialog { PaymentDialog }
import ./settings_dialog { SettingsDialog }
import ./spend_dialog { SpendDialog }

// A client or an envelope that's none is a new one.
pub type Task =
  | client(Client?)
  | envelope(Envelope?)
  | spend(Envelope)
  | entry(Envelope, Entry)
  | move
  | bank(Month)
  | payment(Rise)
  | settings
  | new_budget
  | backup
  | help

var current: Task? = none

pub fn open(chosen: Task) {
  state.read_clock()
  @current = chosen
}

fn close() { @current = none }

pub view OpenDialog() {
  shown = @current else return

  match shown {
    :client(client) => <ClientDialog key={client?.id} client={client} on.close={close()}/>
    :envelope(envelope) => <EnvelopeDialog
      key={envelope?.id}
      envelope={envelope}
      on.close={close()}
    />
    :settings | :new_budget => <SettingsDialog
      key={shown is :new_budget}
      is_new={shown is :new_budget}
      current={settings.of(state.saved, state.now)}
      on.close={close()}
    />
    :payment(rise) => <PaymentDialog rise={rise} on.close={close()}/>
    :move => <MoveDialog on.close={close()}/>
    :bank(month) => <BankDialog key={month} month={month} on.close={close()}/>
    :backup => <BackupDialog on.close={close()}/>
    :help => <HelpDialog on.close={close()}/>
    :spend(envelope) => <SpendDialog
      key={envelope.id}
      envelope={envelope}
      shown={none}
      on.close={close()}
    />
    :entry(envelope, entry) => <SpendDialog
      key={entry.id}
      envelope={envelope}
      shown={entry}
      on.close={close()}
    />
  }
}
