// Runs a script on a cluster, and explains what happens.
import ./cluster { Cluster, Delivery, Event, Fate, Incident, Step, Trigger }
import ./network { Network }
import ./node { KeptSave }
import ./protocol { KeepCount, Reason }
import ./script { Action, Script }
import ./worker { Policy }

type Story { names: List<Text>, tallies: List<Tally>, line_number: Int = 0, text: Text = "" }

// What one worker has done. A later rollback or discard takes nothing off these.
data Tally { saved: Int = 0, forced: Int = 0, skipped: Int = 0, undone: Int = 0 }

pub data Settings {
  policy: Policy = :free,
  shows_packets: Bool = false,
  shows_totals: Bool = false,
}

pub fn tell(plot: Script, take network: Network, settings: Settings = Settings {}) -> Text {
  var cluster =
    Cluster.new(plot.workers.size, network, settings.policy, notes_packets: settings.shows_packets)
  tallies = List.filled(plot.workers.size, Tally {})
  var story = Story { names: plot.workers, tallies }
  for statement in plot.statements {
    story.text.add("{statement.line_number}: {statement.text}\n")
    story.line_number = statement.line_number
    story.perform(edit cluster, statement.action)
  }

  story.text.add("At the end, {plot.workers[0]} tidies\n")
  story.perform(edit cluster, :incident([Trigger { worker: 0, cause: :tidy, tick: 0 }]))
  if settings.shows_totals { story.report_totals() }
  story.text
}

fn Story.say(edit self, line: Str) { @text.add("    {line}\n") }

fn Story.perform(edit self, edit cluster: Cluster, action: Action) {
  match action {
    :send(from, message, to) => cluster.send(from, message, to)
    :receive(to, message) => @deliver(edit cluster, to, message)
    :save(owner, name) => @save(edit cluster, owner, name)
    :prune(owner, count) => @prune(edit cluster, owner, count)
    :incident(triggers) => {
      incident = cluster.run_incident(triggers)
      for event in incident.events { @explain_event(event) }
      if triggers.any(trigger => trigger.cause is :crash) { @explain_rollbacks(incident) }
      @explain_saves(incident, triggers.any(trigger => trigger.cause is :tidy))
    }
  }
}

fn Story.save(edit self, edit cluster: Cluster, owner: Size, name: Str) {
  if cluster.save(owner, name) is some(stand_in) {
    @say("{@names[owner]} skips {name}: {stand_in} stands in for it.")
    @tallies[owner].skipped += 1
  } else {
    @tallies[owner].saved += 1
  }
}

fn Story.prune(edit self, edit cluster: Cluster, owner: Size, count: KeepCount) {
  incident = cluster.prune(owner, count)
  for event in incident.events { @explain_event(event) }
  fate = incident.fates[owner]
  if fate.discarded.is_empty() {
    @say("{@names[owner]} has nothing to prune.")
  } else {
    @say("{@names[owner]} prunes {fate.discarded.join(", ")}.")
  }

  @explain_kept(owner, fate.kept)
}

fn Story.deliver(edit self, edit cluster: Cluster, to: Size, message: Str) {
  Delivery { receipts, forced } = cluster.deliver(message, @line_number)
  if forced is some(save) {
    why = "{message} has level {save.level}, and {@names[to]} had {save.level_before}"
    @say("{@names[to]} first saves {save.name}: {why}.")
    @tallies[to].forced += 1
  }

  if receipts == [:accepted] { return }
  receiver = @names[to]
  is_abandoned = cluster.is_abandoned(message)
  if receipts.is_empty() {
    why = if is_abandoned { "its sender abandoned it" } else { "{receiver} has it already" }
    @say("No copy of {message} is on its way: {why}.")
  }

  for receipt in receipts {
    @say(match receipt {
      :accepted => "{receiver} accepts {message}."
      :duplicate => "{receiver} ignores another copy of {message}."
      :outdated if is_abandoned => "{receiver} ignores {message}: it comes from abandoned work."
      :outdated => "{receiver} ignores a copy of {message} from before its sender rolled back."
    })
  }
}

fn Story.explain_event(edit self, event: Event) {
  name = @names[event.worker]
  match event.what {
    :restarted(save) => @say("{name} restarts on another machine, from {save}.")
    :traced(reasons) => if not reasons.is_empty() {
      @say("{name} traces the dependencies:")
      for reason in reasons { @say("  {@reason_text(reason)}") }
    }
    :transmitted(kind, to, round, is_lost) => {
      route = "{name} -> {@names[to]}: {kind.name}{if is_lost { ", lost" } else { "" }}"
      @say("[tick {event.tick}, {@names[round.leader]}'s round {round.number}] {route}")
    }
  }
}

fn Story.reason_text(self, reason: Reason) -> Text {
  verdict = if reason.ruled_out is some(save) { "use {save}" } else { "keep its unsaved work" }
  orphan = "{reason.message}, which {@names[reason.sender]} sent after {reason.sender_save}"
  "{@names[reason.receiver]} can't {verdict}: it remembers {orphan}."
}

fn Story.explain_rollbacks(edit self, incident: Incident) {
  for id, fate in incident.fates {
    @say("{@names[id]} {fate_text(fate)}.")
    @tallies[id].undone += fate.undone.count(step => step is :sent(_) | :received(_))
  }

  for id, fate in incident.fates {
    if fate.resent.is_empty() { continue }
    resent = fate.resent.map(message => "{message.name} to {@names[message.to]}")
    @say("{@names[id]} resends {resent.join(", ")}.")
  }
}

fn fate_text(fate: Fate) -> Text {
  save = fate.restored else return "keeps all its work"
  if fate.undone.is_empty() { return "goes back to {save}, and loses nothing" }
  "goes back to {save}, and undoes: {fate.undone.map(step_text).join(", ")}"
}

fn step_text(step: Step) -> Text {
  match step {
    :sent(name) => "sent {name}"
    :received(name) => "received {name}"
    :saved(name) => "saved {name}"
  }
}

fn Story.explain_saves(edit self, incident: Incident, lists_kept: Bool) {
  for id, fate in incident.fates {
    if not fate.discarded.is_empty() {
      @say("{@names[id]} discards {fate.discarded.join(", ")}, which no recovery can need.")
    }

    if lists_kept { @explain_kept(id, fate.kept) }
  }
}

fn Story.explain_kept(edit self, owner: Size, saves: [KeptSave]) {
  for save in saves {
    culprits = save.needed_for.map(crashed => @names[crashed])
    @say("{@names[owner]} keeps {save.name}, in case {culprits.join(" or ")} crashes.")
  }
}

fn Story.report_totals(edit self) {
  sums = Tally {
    saved: @tallies.sum(tally => tally.saved),
    forced: @tallies.sum(tally => tally.forced),
    skipped: @tallies.sum(tally => tally.skipped),
    undone: @tallies.sum(tally => tally.undone),
  }

  @text.add("In all: {tally_text(sums)}.\n")
  for id in 0..@names.size { @say("{@names[id]}: {tally_text(@tallies[id])}.") }
}

fn tally_text(tally: Tally) -> Text {
  "saved {tally.saved}, forced {tally.forced}, skipped {tally.skipped}, undone {tally.undone}"
}
