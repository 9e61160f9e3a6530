// Whose a name is. Readers see only the name on an entry or a packet, so it has to mean one person.
// rules.stet proves that no change lets two accounts come to share one.
part of state

// Every release's sample has come with this many packets, so unlike `sample_entries` it isn't
// saved. To change it, save it too, or a sample that's already loaded would be misread.
pub const sample_packets = 4

// The sample's history comes first in its register. Nobody really signed it, so it holds no name.
fn State.made_up_entries(self) -> Int {
  if @town?.is_sample == true { @sample_entries } else { 0 }
}

fn State.made_up_packets(self) -> Int {
  if @town?.is_sample == true { sample_packets } else { 0 }
}

// The account has this very name now, or has signed an entry or a packet with it.
pub spec fn State.goes_by(self, user_id: Str, name: Str) -> Bool {
  is_on_an_entry = any number: EntryNumber {
    @entries.row(number) is some(entry)
      and number > @made_up_entries()
      and entry.signature.user_id == user_id
      and entry.signature.name == name
  }

  is_on_a_packet = any number: PacketNumber {
    @packets.row(number) is some(packet)
      and number > @made_up_packets()
      and packet.signature.user_id == user_id
      and packet.signature.name == name
  }

  @names.contents().get(user_id) == name or is_on_an_entry or is_on_a_packet
}

pub spec fn State.means_one_person(self, name: Str) -> Bool {
  every one: Text, other: Text {
    if @goes_by(one, name) and @goes_by(other, name) { one == other }
  }
}

// It goes name by name, so that one which was already shared excuses no other.
pub spec fn State.shares_no_new_name(self, before: State) -> Bool {
  every name: Text {
    if before.means_one_person(name) { @means_one_person(name) }
  }
}

pub proof fn a_new_register_shares_no_name(name: Str) { claim State {}.means_one_person(name) }

// ## Which names an account may be given

// No other account has a name that counts as this one, or has signed with such a name.
pub fn State.is_name_free(self, user_id: Str, name: Str) -> Bool {
  spec is_on_no_account = every id: Text {
    if @names.row(id) is some(other) and id != user_id { spelling.key(other) != spelling.key(name) }
  }

  spec is_on_no_entry = every number: EntryNumber {
    if @entries.row(number) is some(entry) and number > @made_up_entries() {
      entry.signature.user_id == user_id or spelling.key(entry.signature.name) != spelling.key(name)
    }
  }

  spec is_on_no_packet = every number: PacketNumber {
    if @packets.row(number) is some(packet) and number > @made_up_packets() {
      packet.signature.user_id == user_id
        or spelling.key(packet.signature.name) != spelling.key(name)
    }
  }

  claim result == (is_on_no_account and is_on_no_entry and is_on_no_packet)
  claim every other: Text {
    if result and @goes_by(other, name) { other == user_id }
  }

  key = spelling.key(name)
  for row in @names.all() {
    if row.key() != user_id and spelling.key(row.value()) == key { return false }
  }

  for row in @entries.all() {
    signature = row.value().signature
    if row.key() <= @made_up_entries() or signature.user_id == user_id { continue }
    if spelling.key(signature.name) == key { return false }
  }

  for row in @packets.all() {
    signature = row.value().signature
    if row.key() <= @made_up_packets() or signature.user_id == user_id { continue }
    if spelling.key(signature.name) == key { return false }
  }

  true
}

// For an account that the server names. If `usual` is taken, it adds 2, or else 3, and so on.
pub fn State.first_free_name(self, user_id: Str, usual: Name) -> Name {
  var name: Name = copy usual, number = 1
  while not @is_name_free(user_id, name) {
    number += 1
    name = Name.of("{usual} {number}") else panic("the server's own names are short")
  }

  name
}
