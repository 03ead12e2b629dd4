// When a worker saves, under each policy.
part of worker

pub type Policy =
  | free    // A worker only saves when it's told to.
  | forced  // It also saves wherever a rollback could otherwise spread.
  | lean    // The same, but after a forced save it skips the next one that it's told to make.

// A script can't use such a name, since its names can't contain `#`.
pub fn forced_name(line_number: Int) -> Text { "forced#{line_number}" }

// The worker has used up a skip that was due, or else it has gone up a level and saved.
pub spec fn Worker.has_saved_or_skipped(self, before: Worker, name: Str) -> Bool {
  @stand_in is none
    and if before.stand_in is none {
      @level == before.level + 1
        and identical(@saves, before.saves + [Save { name, state: before.present, level: @level }])
    } else {
      @level == before.level and identical(@saves, before.saves)
    }
}

// If this save is skipped, returns the name of the forced save that stands in for it.
pub fn Worker.save(edit self, name: Str) -> Text? {
  claim result == old @stand_in and @has_saved_or_skipped(old self, name)
  claim identical(self, Worker { ..old self, saves: @saves, level: @level, stand_in: none })

  if @stand_in is not none { return @stand_in.take() }
  @level += 1
  @add_save(name)
  none
}

// Accepting the message left the worker with the level, saves and skip that its policy calls for.
pub spec fn Worker.has_caught_up(self, before: Worker, message: Message, line_number: Int) -> Bool {
  is_behind = before.policy is not :free and message.level > before.level
  has_sent = before.saves.last() is some(newest)
    and any to, count in before.present.sent { newest.state.sent.get(to) != count }
  forced = Save { name: forced_name(line_number), state: before.present, level: message.level }
  @level == (if is_behind { message.level } else { before.level })
    and @stand_in
      == (if is_behind and has_sent and before.policy is :lean {
        forced.name
      } else {
        before.stand_in
      })
    and identical(
      @saves,
      if is_behind and has_sent { before.saves + [forced] } else { before.saves },
    )
}

// Takes the level of a message that it's about to accept, and makes any save that this forces.
fn Worker.catch_up(edit self, message: Message, line_number: Int) {
  if @policy is :free or message.level <= @level { return }
  @level = message.level
  if @has_unsaved_sends() {
    name = forced_name(line_number)
    @add_save(name)
    if @policy is :lean { @stand_in = name }
  }
}

fn Worker.add_save(edit self, name: Str) {
  save = Save { name, state: @present, level: @level }
  @saves.edit_value(saves => saves.push(save))
}

fn Worker.has_unsaved_sends(self) -> Bool { @present.sent != @newest_save().state.sent }
