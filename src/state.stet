// The stored data, and the rules that every change to it follows.
part rules

import json
import server/private_rows { Private }
import server/saved_state { Tx }
import server/store
import ./allowance
import ./backing
import ./criteria { Criteria }
import ./dispute { Positions }
import ./record { Signature, Stamp }
import ./roles { Role, Team }
import ./sheet { Sheet }

pub type Title = Text where not it.is_blank() and it.size <= 200, "must have 1 to 200 bytes"

pub data Bridge { name: Title }

// A person's place on a bridge. It's kept once they've been removed, so that they can't take what
// they have seen to another side.
pub data Seat { name: Text, role: Role, is_active: Bool = true }

pub data SeatIndexes { member: store.Index<Text> }

pub SeatIndexes is store.Indexes<(Text, Text), Seat> {
  fn add_keys(edit self, key: (Text, Text), seat: Seat) {
    if seat.is_active { @member.add(key.1) }
  }
}

// One revision of a part's criteria. A part exists from its first.
pub data Part { criteria: Criteria, stamp: Stamp, signed: Signature }

pub data PartIndexes { first_revision: store.Index<Text> }

pub PartIndexes is store.Indexes<(Text, Text, Int), Part> {
  fn add_keys(edit self, key: (Text, Text, Int), _part: Part) {
    if key.2 == 1 { @first_revision.add(key.0) }
  }
}

// One revision of a team's sheet. It's blind if the team hadn't yet been shown the other's.
pub data Submission { sheet: Frozen<Sheet>, is_blind: Bool, signed: Signature }

pub type Words = Text where not it.is_blank() and it.size <= 10_000, "must have 1 to 10,000 bytes"

// An answer to a query, or a chief engineer's ruling on it. Everyone on the bridge sees all of it.
pub data Remark is json.Json {
  version: Stamp,
  role: Role,
  backs: Team?,
  text: Words,
  signed: Signature,
}

pub type Remarks = store.Table<(Text, Text, Int), Remark>

// Who changed which part, and so reopened a certificate.
pub data Reopening { part: Text, signed: Signature }

// Everyone on the bridge sees all of it. The revisions are those of its own part.
pub data Certificate is json.Json {
  version: Stamp,
  issued_at: Moment,
  criteria_revision: Int,
  designer_revision: Int,
  checker_revision: Int,
  reopened: Reopening? = none,
}

// Revisions are numbered from 1 and never removed, so the latest one's number is their count.
pub type State {
  pub bridges: store.Table<Text, Bridge> = store.Table(),
  // by bridge and member
  pub seats: store.Table<(Text, Text), Seat, store.InMemory, SeatIndexes> = store.Table(),
  // by bridge, part and revision
  pub parts: store.Table<(Text, Text, Int), Part, store.InMemory, PartIndexes> = store.Table(),
  // By bridge, part, team and revision. A row's owner is its team, and only access.stet can read
  // it.
  pub sheets: store.Table<(Text, Text, Text, Int), Private<Submission>> = store.Table(),
  // by bridge, quantity and version
  pub positions: store.Table<(Text, Text, Stamp), Positions> = store.Table(),
  // by bridge, quantity and number
  pub remarks: Remarks = store.Table(),
  // by bridge, part and number
  pub certificates: store.Table<(Text, Text, Int), Certificate> = store.Table(),
  // by member
  pub bytes_stored: store.Table<Text, Int> = store.Table(),
}

pub State is store.Tables

// The tables that keep a certificate standing, for claims. Whatever edits one of them has to prove
// that every certificate is still backed. A remark can't undo that, so the remarks are left out,
// and saving one needs no proof. The claims about contested figures take them separately.
pub spec data Books {
  parts: store.Table<(Text, Text, Int), Part, store.InMemory, PartIndexes>,
  sheets: store.Table<(Text, Text, Text, Int), Private<Submission>>,
  positions: store.Table<(Text, Text, Stamp), Positions>,
  certificates: store.Table<(Text, Text, Int), Certificate>,
}

pub spec fn State.books(self) -> Books {
  Books { parts: @parts, sheets: @sheets, positions: @positions, certificates: @certificates }
}

pub const database = saved_state.Database<State>.new()

pub fn State.role(self, bridge: Str, member: Str) -> Role? {
  seat = try @seats.get((bridge, member))
  if seat.is_active { seat.role } else { none }
}

pub fn State.part_names(self, bridge: Str) -> List<Text> {
  claim every part: Text {
    result.has(part) == (@parts.row((bridge, part, 1)) is not none)
  }

  @parts.all_with_key(it => it.first_revision, bridge).keys().map(key => key.1)
}

// It's 0 if there's no such part.
pub fn State.part_revision(self, bridge: Str, part: Str) -> Int {
  @parts.count_under((bridge, part))
}

pub fn State.latest_part(self, bridge: Str, part: Str) -> Part? {
  @parts.get((bridge, part, @part_revision(bridge, part)))
}

// It's 0 if the team hasn't submitted the part.
pub fn State.sheet_revision(self, bridge: Str, part: Str, team: Team) -> Int {
  @sheets.count_under((bridge, part, team.name))
}

// A part is sealed until both teams have submitted it, and open from then on.
pub fn State.is_open(self, bridge: Str, part: Str) -> Bool {
  @sheets.has((bridge, part, Team.designer.name, 1))
    and @sheets.has((bridge, part, Team.checker.name, 1))
}

// The certificate that a part has now, and its number. Only its latest can be standing.
pub fn State.standing_certificate(self, bridge: Str, part: Str) -> (Int, Certificate)? {
  claim backing.certified_version(@books(), bridge, part)
    == if result is some((_, found)) { some(found.version) } else { none }

  number = @certificates.count_under((bridge, part))
  latest = try @certificates.get((bridge, part, number))
  if latest.reopened is none { (number, latest) } else { none }
}

pub fn State.next_stamp(self, bridge: Str) -> Stamp {
  @parts.count_under(bridge) + @sheets.count_under(bridge) + 1
}

// A change that calls this or `add_sheet` has to call `issuing.update` afterward.
pub fn State.add_criteria(edit self, bridge: Str, part: Str, take row: Part) {
  claim if backing.backs_every_certificate(old @books()) {
    backing.backs_other_bridges(@books(), bridge)
  }

  @parts.insert((bridge, part, @part_revision(bridge, part) + 1), row)
  proof backing.others_stay_backed(old @books(), @books(), bridge)
}

pub fn State.add_sheet(edit self, bridge: Str, part: Str, team: Team, take submission: Submission) {
  claim if backing.backs_every_certificate(old @books()) {
    backing.backs_other_bridges(@books(), bridge)
  }

  claim if backing.is_next_sheet(old @books(), bridge, part, team, (old submission).sheet) {
    backing.marks_revisions(old self, self)
  }

  revision = @sheet_revision(bridge, part, team) + 1
  @sheets.insert((bridge, part, team.name, revision), Private(team.name, submission))
  proof backing.others_stay_backed(old @books(), @books(), bridge)
}

pub fn State.positions_on(self, bridge: Str, quantity: Str, version: Stamp) -> Positions {
  @positions.get((bridge, quantity, version)) else Positions {}
}

// Whether an answer or a ruling on the quantity has backed the other team, since a query on it was
// last decided for this one. It reads the remarks, since a changed answer leaves no position.
pub fn State.is_contested(self, bridge: Str, quantity: Str, team: Team) -> Bool {
  claim result == backing.is_contested(@books(), @remarks, bridge, quantity, team)

  count = @remarks.count_under((bridge, quantity))
  for at in reverse 0..count {
    invariant every later in at + 1..=count {
      if @remarks.row((bridge, quantity, later)) is some(remark) and remark.backs is some(backed) {
        backed == team and @positions_on(bridge, quantity, remark.version).adopted() != team
      }
    }

    remark = @remarks.get((bridge, quantity, at + 1)) else panic("remarks are numbered from 1")
    if (remark.backs else continue) != team { return true }
    if @positions_on(bridge, quantity, remark.version).adopted() == team { return false }
  }

  false
}

pub fn State.set_positions(
  edit self,
  bridge: Str,
  quantity: Str,
  version: Stamp,
  positions: Positions,
) {
  proved require @positions_on(bridge, quantity, version).adopted() is none
  claim if backing.backs_every_certificate(old @books()) {
    backing.backs_every_certificate(@books())
  }

  @positions.put((bridge, quantity, version), positions)
  proof backing.undisturbed_stay_backed(old @books(), @books())
}

pub State is saved_state.Stored {
  keeps_members = true

  fn add_to_change(before: State, edit after: State, edit tx: Tx) {
    allowance.charge_for_rows(before, edit after, tx.user_id)
  }

  // These run after every change, whichever route made it. If one is broken, nothing is saved.
  fn rules(before: State, after: State, edit tx: Tx) {
    // A new table won't compile until it's listed here.
    State {
      bridges: _,
      seats: _,
      parts: _,
      sheets: _,
      positions: _,
      remarks,
      certificates: _,
      bytes_stored: _,
    } = after

    bridge_rules(before, after, edit tx)
    criteria_rules(before, after, edit tx)
    sheet_rules(before, after, edit tx)
    discussion_rules(before, after, edit tx)
    certificate_rules(before, after, edit tx)
    allowance_rules(before, after, edit tx)

    // These are proved and never run, since they read sealed sheets and review whole bridges.
    if not tx.skips_proof {
      proved require backing.marks_revisions(before, after)
      proved require backing.issues_on_nothing_contested(before.books(), after.books(), remarks)

      // No change leaves a certificate standing unless what's saved clears its part at that
      // version.
      proved require if backing.backs_every_certificate(before.books()) {
        backing.backs_every_certificate(after.books())
      }
    }
  }
}
