// The rules that every change to the stored data has to follow. A change that breaks one saves
// nothing. A `keeps_rule` is also proved for every route and job.
part of state

pub State is saved_state.Stored {
  // The numbers are those of NOTES.md. For the ones that aren't here, see `bridges.needed` and
  // `reports.next_report` (5), `moves.send_back` (8), `plan.draft_plan` (11, and the sets of 10)
  // and `access.Agent.write` (13).
  fn rules(before: State, after: State, edit tx: Tx) {
    change = Change { before, after, user_id: tx.user_id, by: access.company_of_admin(tx.user_id) }
    outdated = change.new_setups()

    // Rules 1 to 4 and 9: no machine leaves its old network except through the gate.
    starts_by_gate =
      tx.keeps_rule("a group starts only when nothing holds it", change.passed_gate(tx.now))
    proved require starts_by_gate
    joins_in_time = tx.keeps_rule(
      "a machine joins only a group that's unapproved and hasn't started",
      change.joins_unapproved(),
    )
    proved require joins_in_time

    // Rule 1: a tie keeps both of its ends, and they finish in one wave.
    tx.guard_rule("an agent doesn't end a tie by leaving it out", change.ties_stay())
    keeps_claimants =
      tx.keeps_rule("a report never takes the last claimant from a tie", change.claimants_stay())
    proved require keeps_claimants
    ends_together =
      tx.keeps_rule("a group is done only if no tie leaves its wave", change.finished_together())
    proved require ends_together

    // Rule 2: a group's members get ready, and then move, in step.
    tx.guard_rule("a machine whose setup changes is no longer ready", change.none_ready(outdated))
    tx.guard_rule(
      "a group takes each step only once all its members took the last",
      change.steps_in_order(),
    )
    tx.guard_rule(
      "a machine that has left is in its move until it has gone back",
      change.stays_until_back(),
    )
    tx.guard_rule("a group's next look is never brought forward", change.waits_its_turn())

    // Rule 3: the gate can't hold a machine that has left, so its names have to stay settled.
    keeps_names = tx.keeps_rule("a machine that has left keeps its names", change.names_stay())
    proved require keeps_names
    stays_settled =
      tx.keeps_rule("renames keep the combined network's names distinct", change.names_differ())
    proved require stays_settled

    // Rules 4, 6 and 10: an approval is for known machines, which fit the wave and may move then.
    tx.guard_rule("a wave that gains a machine gets a new revision", change.joins_revised())
    tx.guard_rule("a move stays in its wave for as long as it has members", change.keeps_its_wave())
    tx.guard_rule("a wave has room for its machines", change.has_room())
    tx.guard_rule(
      "a machine is booked only on a weekend that its window allows",
      change.joins_in_window(),
    )

    // Rule 7: an agent speaks only for its machine.
    tx.guard_rule(
      "only its agent answers for a machine, and for one move",
      change.own_progress(outdated),
    )
    tx.guard_rule("only its agent or its company changes a report", change.own_reports())
    tx.guard_rule("a machine claims names only on its company's network", change.own_claims())

    // Rule 7: an administrator speaks only for their company.
    tx.guard_rule("only its company enrolls, rekeys or retires a machine", change.own_machines())
    tx.guard_rule("only its company changes a machine's window", change.own_windows())
    tx.guard_rule("only its company changes a machine's application", change.own_applications())
    tx.guard_rule("a company renames only its own names", change.own_renames())
    tx.guard_rule("only a name's company marks it, or removes its mark", change.own_marks())
    tx.guard_rule(
      "only administrators change a wave, and each approves for one company",
      change.own_approvals(),
    )

    // Rule 12: bookings, approvals, readiness and instructions all come from the other tables.
    marks_alone = tx.keeps_rule("a change to a mark changes nothing else", change.marks_alone())
    proved require marks_alone

    // A later machine may be given a retired one's id.
    tx.guard_rule("a retired machine leaves no window or application", change.leaves_nothing())
  }

  // An agent's key may be replaced while one of its requests is waiting to save.
  fn check_caller(self, user: saved_state.AppUser, _now: Moment) {
    hash = user.key_hash else return
    if @machines.find(it => it.key, hash) is none { fail error.new(401, code: "key_revoked") }
  }
}

// A change that's about to be saved. Each rule has a method, which returns whether the change
// follows it. They're in the same order as in `State.rules`.
type Change {
  before: read State,
  after: read State,
  user_id: Text,
  by: Company?,  // if it's made by an administrator
}

// The machines to which it gives a different setup.
fn Change.new_setups(self) -> Set<Text> {
  var found = Set<Text>()
  for_each_change(@before.renames, @after.renames, (host, _, _) => found.extend(@after.users(host)))
  for_each_change(@before.reports, @after.reports, (id, was, now) => {
    earlier = was.map(report => instructions.setup_of(@before, report))
    if earlier != now.map(report => instructions.setup_of(@after, report)) { found.add(id) }
  })

  found
}

fn Change.passed_gate(self, at: Moment) -> Bool {
  @after.moves.all_changes(@before.moves, (id, was, now) => {
    not is_start(was?.phase, now?.phase) or gate.holds(@after, id, at).is_clear()
  })
}

// Whether the change takes a group off its old network, or has its members told to switch.
table is_start(was: Phase?, now: Phase?) -> Bool {
  _               | none or :booked => false
  none or :booked | _               => true
  :switching      | :switching      => false
  _               | :switching      => true
  _               | _               => false
}

// Whoever is in a group that has started went through the gate with it, and whoever is in an
// approved wave was there when it was approved.
fn Change.joins_unapproved(self) -> Bool {
  @after.machines.all_new_values(
    @before.machines,
    machine => machine.move,
    booking => {
      id = booking else return true
      move = @after.moves.get(id) else return false
      wave = @after.waves.get(move.wave)
      not move.has_started() and wave?.approval_a is none and wave?.approval_b is none
    },
  )
}

fn Change.ties_stay(self) -> Bool {
  @by is not none or @after.reports.all_changes(@before.reports, (_, was, now) => {
    listed = Set.of((now?.connections else []).map(it => (it.to, it.port)))
    (was?.connections else []).all(it => it.bridgeable or listed.has((it.to, it.port)))
  })
}

fn Change.claimants_stay(self) -> Bool {
  @after.reports.all_changes(@before.reports, (_, was, now) => {
    earlier = was else return true
    now is none
      or earlier.hosts.all(host => @after.is_claimed(host.key()) or not @after.has_tie(host.key()))
  })
}

fn Change.finished_together(self) -> Bool {
  @after.moves.all_changes(@before.moves, (id, was, now) => {
    now?.phase != :moved or was?.phase == :moved or not ties.has_torn(@after, id)
  })
}

fn Change.none_ready(self, outdated: Set<Text>) -> Bool {
  outdated.all(id => @after.machines.get(id)?.progress is not some(:ready(_)))
}

fn Change.steps_in_order(self) -> Bool {
  @after.moves.all_changes(@before.moves, (id, was, now) => match (was?.phase, now?.phase) {
    (some(from), some(to)) => from == to
      or (may_follow(from, to) and (to is :going_back or @after.is_step_confirmed(id, from)))
    (none, phase) => phase == :booked
    (some(_), none) => true
  })
}

table may_follow(was: Phase, now: Phase) -> Bool {
  :booked                            | :switching  => true
  :switching                         | :verifying  => true
  :verifying                         | :moved      => true
  :switching or :verifying or :moved | :going_back => true
  _                                  | _           => false
}

// The last member to go back is released in the change that its agent makes.
fn Change.stays_until_back(self) -> Bool {
  @after.machines.all_changes(@before.machines, (id, was, now) => {
    move = was?.move else return true
    now is none or now?.move == move or match @before.move(move).phase {
      :booked => true
      :going_back => was?.progress == :went_back or id == @user_id
      :switching | :verifying | :moved => false
    }
  })
}

// The gate reads all of a group's reports, and other writers wait for it.
fn Change.waits_its_turn(self) -> Bool {
  @after.moves.all_changes(@before.moves, (_, was, now) => {
    (now?.check_at else return true) >= (was?.check_at else return true)
  })
}

fn Change.names_stay(self) -> Bool {
  reported_stay = @after.reports.all_changes(@before.reports, (id, was, now) => {
    now is none or was?.hosts == now?.hosts or not @after.has_left(id)
  })

  reported_stay
    and @after.renames.all_changes(@before.renames, (host, _, _) => not @after.is_name_fixed(host))
}

fn Change.names_differ(self) -> Bool {
  @after.renames.all_changes(@before.renames, (host, _, _) => {
    not clashes.is_ambiguous(@after, host)
  })
}

fn Change.joins_revised(self) -> Bool {
  @after.machines.all_new_values(
    @before.machines,
    machine => machine.move,
    booking => {
      id = booking else return true
      move = @after.moves.get(id) else return false
      @after.waves.get(move.wave) is some(wave)
        and wave.revision != @before.waves.get(move.wave)?.revision
    },
  )
}

fn Change.keeps_its_wave(self) -> Bool {
  @after.moves.all_changes(@before.moves, (id, was, now) => {
    move = now else return @after.member_count(id) == 0
    @after.waves.has(move.wave) and (was is none or was?.wave == move.wave)
  })
}

// It's enough to look at the waves that changed. By `joins_revised` and `keeps_its_wave`, a wave's
// row changes whenever the wave gains a machine.
fn Change.has_room(self) -> Bool {
  @after.waves.all_changes(@before.waves, (date, _, now) => {
    @after.load(date) <= (now?.capacity else 0)
  })
}

fn Change.joins_in_window(self) -> Bool {
  @after.machines.all_changes(@before.machines, (id, was, now) => {
    booking = now?.move else return true
    was?.move == booking
      or (@after.moves.get(booking) is some(move) and @after.is_allowed(id, move.wave))
  })
}

fn Change.own_progress(self, outdated: Set<Text>) -> Bool {
  @after.machines.all_changes(@before.machines, (id, was, now) => {
    machine = now else return true
    if was is some(earlier) and earlier.move == machine.move {
      has_lapsed = outdated.has(id) and earlier.progress is :ready(_) and machine.progress is :idle
      machine.progress == earlier.progress or id == @user_id or has_lapsed
    } else {
      machine.progress is :idle
    }
  })
}

fn Change.own_reports(self) -> Bool {
  @after.reports.all_changes(@before.reports, (id, was, _) => {
    id == @user_id or (was is not none and was?.company == @by)
  })
}

fn Change.own_claims(self) -> Bool {
  @after.reports.all_changes(@before.reports, (id, _, now) => {
    report = now else return true
    @after.machines.get(id)?.company == report.company
      and report.hosts.all(host => host.company == report.company)
  })
}

fn Change.own_machines(self) -> Bool {
  @after.machines.all_changes(@before.machines, (_, was, now) => {
    was?.key_hash == now?.key_hash and was?.company == now?.company
      or (was?.company else @by) == @by and (now?.company else @by) == @by
  })
}

fn Change.own_windows(self) -> Bool {
  @after.windows.all_changes(@before.windows, (id, _, _) => {
    @by is not none and @before.machines.get(id)?.company == @by
  })
}

fn Change.own_applications(self) -> Bool {
  @after.applications.all_changes(@before.applications, (id, _, now) => {
    @by is not none and @before.machines.get(id)?.company == @by and (now?.company else @by) == @by
  })
}

fn Change.own_renames(self) -> Bool {
  @after.renames.all_changes(@before.renames, ((company, _), _, _) => @by?.name == company)
}

fn Change.own_marks(self) -> Bool {
  @after.marks.all_changes(@before.marks, ((company, _), _, _) => @by?.name == company)
}

fn Change.own_approvals(self) -> Bool {
  @after.waves.all_changes(@before.waves, (_, was, now) => {
    // An approval lapses when the wave is revised or removed.
    is_revised = now?.revision != was?.revision
    @by is not none
      and (@by == :a
        or now?.approval_a == was?.approval_a
        or (is_revised and now?.approval_a is none))
      and (@by == :b
        or now?.approval_b == was?.approval_b
        or (is_revised and now?.approval_b is none))
  })
}

fn Change.marks_alone(self) -> Bool {
  // This names every table, so that a new one can't be overlooked.
  State { machines, reports, renames, waves, moves, windows, applications, marks } = @after
  is_unchanged(@before.marks, marks)
    or (is_unchanged(@before.machines, machines)
      and is_unchanged(@before.reports, reports)
      and is_unchanged(@before.renames, renames)
      and is_unchanged(@before.waves, waves)
      and is_unchanged(@before.moves, moves)
      and is_unchanged(@before.windows, windows)
      and is_unchanged(@before.applications, applications))
}

fn Change.leaves_nothing(self) -> Bool {
  @after.machines.all_changes(@before.machines, (id, _, now) => {
    now is not none or not (@after.windows.has(id) or @after.applications.has(id))
  })
}

// `all_changes` reads only the rows that were added, edited or removed, so it's cheap however large
// the table is. If all of those pass a test that nothing passes, there are none.
inline fn is_unchanged<K: store.SavedKey, V: Copy + Owned + Equal, By: store.Indexes<K, V>>(
  before: store.Table<K, V, store.InMemory, By>,
  after: store.Table<K, V, store.InMemory, By>,
) -> Bool {
  after.all_changes(before, (_, _, _) => false)
}

// `all_changes` stops at the first row that fails its test, so here every row passes.
inline fn for_each_change<K: store.SavedKey, V: Copy + Owned + Equal, By: store.Indexes<K, V>>(
  before: store.Table<K, V, store.InMemory, By>,
  after: store.Table<K, V, store.InMemory, By>,
  visit: fn(K, V?, V?),
) {
  _ = after.all_changes(before, (key, was, now) => {
    visit(key, was, now)
    true
  })
}
