// Plays random weeks in a house, on the real server and in a plain diary. They have to accept the
// same requests, and tell the same story. The diary follows NOTES.md, and calls none of the
// server's code. Its days count from March 1, which is day 0.
import calls { Seen }
import random
import time { Date }
import server/scenarios { TestClient, checkpoint, kill, wait }
import ../share/events { Aftermath, Event }
import ../share/moods { Mood }
import ../share/stages { Stage }
import ./book
import ./cards { Card, Closing, MoreDays, Run }
import ./helpers/accounts { moved_in, signed_in }
import ./helpers/actions { add_quiet_hours, proposed, proposed_rule, reworded }
import ./helpers/dates { march, skip_days }
import ./helpers/inboxes { outline, received, shown_ids }
import ./main { play }
import ./news
import ./notes
import ./proposals { Offer }
import ./rows { Heading }
import ./trial { Verdict }
import ./trials

const names: [Str; 3] = ["Steward", "ann", "bo"]
const steward = 0

fn date(day: Int) -> Date { march(1).plus_days(day) else panic("a run lasts only weeks") }

data Jotting { person: Int, day: Int, mood: Mood }
data Ending { stage: Stage, day: Int, person: Int, remark: Text }

data Reprieve { day: Int, old_last: Int, new_last: Int }

data Writing { day: Int, earlier_ids: List<Text> }

data Idea {
  offer: Offer,
  author: Int,
  made_on: Int,
  backers: List<Int> = [],
  first_day: Int? = none,
  days: List<Int> = [],  // every day that its trial covers
  reprieves: List<Reprieve> = [],
  ending: Ending? = none,
  jottings: List<Jotting> = [],  // newest first
}

data Diary {
  rule_id: Text = "",
  heading: Heading? = none,
  written: Writing? = none,
  today: Int = 0,
  ideas: List<Idea> = [],
  kept: List<(Int, Offer)> = [],   // with the day, in the order that they were made permanent
  read: Set<(Int, Text)> = Set(),  // by person and the key of a Tiding
  mailed: Set<(Int, Text)> = Set(),
}

fn Diary.on_trial(self, day: Int) -> Offer? { @ideas.first_where(it => it.days.has(day))?.offer }

fn Diary.standing(self, day: Int, without_id: Str = "") -> Text? {
  latest = @kept.last_where(((kept_on, offer)) => kept_on <= day and offer.id != without_id)
  if latest is some((_, offer)) { return offer.terms.wording }
  written = try @written
  if written.day <= day and not written.earlier_ids.has(without_id) {
    "Quiet after 11."
  } else {
    none
  }
}

fn Diary.stands(self, wording: Str) -> Bool { @standing(@today).map(as_read) == as_read(wording) }

// A zero-width space is the only invisible character that the diary's people type.
fn as_read(wording: Str) -> Text { wording.replace("\u{200b}", "").trim() }

fn Diary.wording(self, day: Int) -> Text? {
  if @on_trial(day) is some(offer) { offer.terms.wording } else { @standing(day) }
}

fn Diary.stage(self, idea: Idea) -> Stage {
  if idea.ending?.stage == :ended_early and idea.days.has(@today) { return :ending_early }
  if idea.ending is some(ending) { return ending.stage }
  first_day = idea.first_day else return :waiting
  if @today < first_day { return :booked }
  match idea.days.count(day => day >= @today) {
    0 => :lapsed
    1..=3 => :about_to_lapse
    else => :running
  }
}

fn Diary.card(self, idea: Idea) -> Card {
  last_day = idea.days.last() else (idea.ending?.day else @today)
  var moods = List<Mood>(), counted = Set<Int>()
  for jotting in idea.jottings {
    if not counted.has(jotting.person) { moods.push(jotting.mood) }
    counted.add(jotting.person)
  }

  Card {
    id: idea.offer.id,
    rule_id: @rule_id,
    heading: @heading else panic("the first idea names the rule"),
    author: names[idea.author],
    made_on: date(idea.made_on),
    terms: idea.offer.terms,
    previous: @standing(last_day, without_id: idea.offer.id),
    stage: @stage(idea),
    run: idea.first_day.map(first_day => Run {
      first_day: date(first_day),
      last_day: date(last_day),
      is_followed: @on_trial(last_day + 1) is not none,
    }),
    closing: idea.ending.map(it => Closing {
      day: date(it.day),
      name: names[it.person],
      remark: it.remark,
    }),
    backers: idea.backers.map(person => Text(names[person])),
    moods,
  }
}

// ## Asking for the rule's name

fn Diary.why_name_is_held(self) -> Text? {
  if @wording(@today) is not none { return "already a rule called" }
  if @ideas.any(idea => @stage(idea) is :waiting | :booked) {
    "already been proposed"
  } else {
    none
  }
}

fn Diary.try_writing_in(edit self, client: TestClient) {
  if @why_name_is_held() is some(reason) {
    expect add_quiet_hours(client) fails e and e.message.contains(reason)
    return
  }

  id = add_quiet_hours(client)
  if @heading is none { @rule_id = id }
  @heading = Heading { title: "Quiet hours", topic: :noise }
  @written = Writing { day: @today, earlier_ids: @ideas.map(idea => idea.offer.id) }
}

// Proposes a new rule, or new wording if that's refused.
fn Diary.propose(edit self, client: TestClient, wording: Str, length: Int) -> Offer {
  title = "quiet{" ".repeat(@today + 1)}hours"
  if @why_name_is_held() is some(reason) {
    expect proposed_rule(client, title, wording) fails e and e.message.contains(reason)
    if not @stands(wording) { return proposed(client, @rule_id, wording, length).value }
    expect proposed(client, @rule_id, wording) fails e and e.message.contains("already says")
    return proposed(client, @rule_id, "{wording}?", length).value
  }

  offer = proposed_rule(client, title, wording, length).value
  if @heading is none {
    @rule_id = client.send(Server.cards.one(offer.id)).card.rule_id
    @heading = Heading { title, topic: :guests }
  }

  offer
}

// ## Acting on a proposal

type Act =
  | reword
  | withdraw
  | back(Bool)
  | decline
  | start(delay: Int)
  | extend(ahead: Int)
  | decide(Verdict)
  | note(Mood)

fn Diary.allows(self, idea: Idea, person: Int, act: Act) -> Bool {
  stage = @stage(idea)
  is_running = idea.ending is none and idea.days.has(@today)
  match act {
    :reword =>
      stage is :waiting and person == idea.author and not @stands("{idea.offer.terms.wording}!")
    :withdraw => stage is :waiting and person == idea.author
    :back(_) => stage is :waiting and person != idea.author
    :note(_) => idea.days.has(@today)
    _ if person != steward => false
    :decline => stage is :waiting
    :start(delay) => stage is :waiting
      and delay >= 0
      and not @stands(idea.offer.terms.wording)
      and @days_for(idea, delay).all(day => @on_trial(day) is none)
    :extend(ahead) => is_running
      and idea.days.all(day => day < @today + ahead)
      and idea.days.size + @days_added(idea, ahead).size <= 90
      and @days_added(idea, ahead).all(day => @on_trial(day) is none)
    :decide(:kept) => is_running
    :decide(:ended_early) => is_running and idea.days.has(@today + 1)
    :decide(:called_off) => stage is :booked
  }
}

fn Diary.days_for(self, idea: Idea, delay: Int) -> List<Int> {
  List.filled_by(idea.offer.terms.length, i => @today + delay + i)
}

fn Diary.days_added(self, idea: Idea, ahead: Int) -> List<Int> {
  List.filled_by(ahead + 1, i => @today + i).filter(day => not idea.days.has(day))
}

fn Diary.record(edit self, position: Int, person: Int, act: Act) {
  var idea = @ideas[position]
  ending = Ending { stage: :declined, day: @today, person, remark: "We talked." }
  match act {
    :reword => {
      idea.offer.terms.wording = "{idea.offer.terms.wording}!"
      idea.backers.clear()
    }
    :withdraw => idea.ending = Ending { ..ending, stage: :withdrawn, remark: "" }
    :back(is_backing) => {
      idea.backers.retain(other => other != person)
      if is_backing { idea.backers.push(person) }
    }
    :decline => idea.ending = ending
    :start(delay) => {
      idea.first_day = @today + delay
      idea.days = @days_for(idea, delay)
    }
    :extend(ahead) => {
      old_last = idea.days.last() else panic("it's running")
      idea.reprieves.push(Reprieve { day: @today, old_last, new_last: @today + ahead })
      added = @days_added(idea, ahead)
      idea.days.extend(added)
    }
    :decide(verdict) => {
      stage = Stage.from_name(verdict.name) else panic("each verdict has a stage of its name")
      idea.ending = Ending { ..ending, stage }
      idea.days.retain(day => day <= @today)
      if verdict is :kept { @kept.push((@today, idea.offer)) }
    }
    :note(mood) => idea.jottings.insert(0, Jotting { person, day: @today, mood })
  }

  @ideas[position] = idea
}

fn send(client: TestClient, offer: Offer, act: Act, today: Int) {
  seen = Seen.of(offer)
  match act {
    :reword => _ = reworded(client, seen, "{offer.terms.wording}!")
    :withdraw => client.send(Server.proposals.withdraw(offer.id))
    :back(is_backing) => client.send(Server.proposals.set_backing(seen, is_backing))
    :decline => client.send(Server.proposals.decline(seen, "We talked."))
    :start(delay) => client.send(Server.trials.start(seen, date(today + delay)))
    :extend(ahead) => client.send(Server.trials.extend(offer.id, date(today + ahead)))
    :decide(verdict) => client.send(Server.trials.decide(offer.id, verdict, "We talked."))
    :note(mood) => client.send(Server.notes.add(offer.id, mood, "Hm."))
  }
}

// Random draws seldom pair the steward with the trial that's running, so this asks for just that.
fn Diary.try_more_days(edit self, client: TestClient, ahead: Int) {
  position = @ideas.find_where(it => it.days.has(@today)) else return
  (idea, act) = (copy @ideas[position], Act.extend(ahead))
  if @allows(idea, steward, act) {
    send(client, idea.offer, act, @today)
    @record(position, steward, act)
  } else {
    expect send(client, idea.offer, act, @today) fails e and e.kind is :invalid
  }
}

// Nor do they often ask to start a proposal whose wording has come to stand.
fn Diary.try_needless_starts(self, client: TestClient) {
  for idea in @ideas {
    if @stage(idea) is :waiting and @stands(idea.offer.terms.wording) {
      expect send(client, idea.offer, :start(20), @today) fails e
        and e.message == "That's what the rule already says."
    }
  }
}

// ## News and mail

data Tiding { key: Text, day: Int, id: Text?, event: Event, proposer: Int? = none }

fn Diary.tidings(self) -> List<Tiding> {
  var all = List<Tiding>()
  if @written is some(written) {
    all.push(Tiding {
      key: "in",
      day: written.day,
      id: none,
      event: :written_in("Quiet after 11."),
    })
  }

  for idea in @ideas {
    (id, terms, author) = (idea.offer.id, idea.offer.terms, names[idea.author])
    made = Event.proposed(author, terms.wording)
    all.push(Tiding { key: "made {id}", day: idea.made_on, id, event: made, proposer: idea.author })
    if idea.days.first() is some(first) and first <= @today {
      begun = Event.begun(terms.wording, date(first + terms.length - 1))
      all.push(Tiding { key: "begun {id}", day: first, id, event: begun })
    }

    for i, given in idea.reprieves {
      more = Event.extended(terms.wording, date(given.new_last))
      all.push(Tiding { key: "more {i} {id}", day: given.day, id, event: more })
    }

    after = (idea.days.last() else 0) + 1
    aftermath = Aftermath {
      wording: @wording(after),
      is_another_trial: @on_trial(after) is not none,
    }

    (day, event) = match (@stage(idea), idea.ending) {
      (:declined, some(ending)) => (ending.day, Event.declined(author, ending.remark))
      (:kept, some(ending)) => (ending.day, Event.kept(terms.wording))
      (:lapsed, _) => (after, Event.lapsed(aftermath))
      (:ended_early, _) => (after, Event.ended_early(aftermath))
      else => continue
    }

    all.push(Tiding { key: "over {id}", day, id, event })
  }

  all
}

fn Diary.is_unread(self, tiding: Tiding, person: Int) -> Bool {
  tiding.proposer != person and not @read.has((person, tiding.key))
}

fn Diary.mark_all_read(edit self, client: TestClient, person: Int) {
  client.send(Server.news.mark_read(shown_ids(client)))
  for tiding in @tidings() { @read.add((person, tiding.key)) }
}

// Returns who is mailed, in the order of their names, with how many warnings and items.
fn Diary.hold_round(edit self) -> List<(Text, Int, Int)> {
  var mails = List<(Text, Int, Int)>()
  for person in [1, 2, steward] {
    warnings = @ideas.count(idea => {
      @stage(idea) is :about_to_lapse
        and (person == steward or idea.jottings.all(it => it.person != person))
    })

    fresh = @tidings().filter(it => @is_unread(it, person) and not @mailed.has((person, it.key)))
    for tiding in fresh { @mailed.add((person, tiding.key)) }
    if warnings + fresh.size > 0 {
      mails.push((names[person].lower_ascii(), warnings, min(20, fresh.size)))
    }
  }

  mails
}

// ## Comparing

fn expect_same_news(diary: Diary, reader: TestClient, person: Int) {
  expected = diary.tidings().map(it => (date(it.day), it.id, it.event, diary.is_unread(it, person)))
  shown = reader.send(Server.news.latest()).items
    .map(it => (it.day, it.proposal_id, it.event, it.is_unread))
  expect shown.size == expected.size and expected.all(it => shown.has(it))
  expect every i in 1..shown.size { shown[i].0 <= shown[i - 1].0 }
  expect reader.send(Server.news.unread_count()) == expected.count(it => it.3)
}

fn expect_same_cards(diary: Diary, reader: TestClient) {
  expected = diary.ideas.map(idea => diary.card(idea))
  open: [Stage] = [:waiting, :booked, :running, :about_to_lapse, :ending_early]
  expect reader.send(Server.cards.open()).cards == expected.filter(it => open.has(it.stage))
  expect reader.send(Server.cards.settled()).cards == expected.filter(it => not open.has(it.stage))
}

fn expect_same_notes(diary: Diary, reader: TestClient) {
  for idea in diary.ideas {
    expect reader.send(Server.notes.on_trial(idea.offer.id)).map(it => (it.author, it.day, it.mood))
      == idea.jottings.map(it => (Text(names[it.person]), date(it.day), it.mood))
  }
}

fn expect_same_more_days(diary: Diary, reader: TestClient) {
  for idea in diary.ideas {
    expect reader.send(Server.cards.one(idea.offer.id)).more_days
      == idea.reprieves.map(it => MoreDays {
        day: date(it.day),
        name: names[steward],
        old_last_day: date(it.old_last),
        new_last_day: date(it.new_last),
      })
  }
}

fn expect_same_book(diary: Diary, reader: TestClient) {
  story = reader.send(Server.book.story(diary.rule_id))
  expect story.standing_wording == diary.standing(diary.today)
  for day in 0..diary.today + 12 {
    tried = diary.on_trial(day)
    expected = [diary.wording(day)].filter_map(it => it)  // It's empty while there's no such rule.
    entries = reader.send(Server.book.on_day(date(day))).entries
    expect entries.map(it => (it.wording, it.trial?.id)) == expected.map(it => (it, tried?.id))

    stretches =
      story.stretches.filter(it => it.first_day <= date(day) <= (it.last_day else date(day)))
    has_begun = any earlier in 0..=day { diary.wording(earlier) is not none }
    expect stretches.size == (if has_begun { 1 } else { 0 })
    expect stretches.all(it => (it.wording, it.is_trial) == (diary.wording(day), tried is not none))
  }
}

const acts: List<Act> = [
  :reword, :withdraw, :back(true), :back(true), :back(false), :decline,
  :start(-1), :start(0), :start(0), :start(1), :start(2), :start(5),
  :extend(2), :extend(6), :extend(90),
  :decide(:kept), :decide(:kept), :decide(:ended_early), :decide(:called_off),
  :note(:working), :note(:not_working),
]

test "the server agrees with a plain diary" (seed: u32) with scenarios {
  set_time_limit(5m)
  play(() => {
    clients = [signed_in("steward"), moved_in("ann"), moved_in("bo")]
    var diary = Diary {}, dice = random.new(seed)
    first_writing_day = each(0, 1 + Int(seed % 6))
    for day in 0..12 {
      if day >= first_writing_day { diary.try_writing_in(clients[steward]) }
      author = dice.below(3)
      offer = diary.propose(clients[author], "Idea {day}", 1 + dice.below(5))
      diary.ideas.push(Idea { offer, author, made_on: day })
      if day % 2 == 1 {
        // Someone else has an idea that reads the same as an earlier one.
        echo = "\u{200b} {diary.ideas[diary.ideas.size - 1 - dice.below(2)].offer.terms.wording}"
        other = (author + 1) % 3
        repeat = diary.propose(clients[other], echo, 1 + dice.below(5))
        diary.ideas.push(Idea { offer: repeat, author: other, made_on: day })
      }

      for _ in 0..50 {
        (person, position) = (dice.below(3), dice.below(diary.ideas.size))
        (idea, act) = (diary.ideas[position], acts[dice.below(acts.size)])
        if diary.allows(idea, person, act) {
          send(clients[person], idea.offer, act, day)
          diary.record(position, person, act)
        } else if dice.below(10) == 0 {  // Most draws aren't allowed, so this tries only some.
          expect send(clients[person], idea.offer, act, day) fails e
            and e.kind is :invalid | :forbidden
        }
      }

      diary.try_needless_starts(clients[steward])
      for _ in 0..dice.below(3) { diary.try_more_days(clients[steward], dice.below(5)) }
      if day >= first_writing_day { diary.try_writing_in(clients[steward]) }
      expect_same_cards(diary, clients[author])
      expect_same_news(diary, clients[author], author)
      if dice.below(3) == 0 { diary.mark_all_read(clients[author], author) }

      since = checkpoint()
      skip_days(1)
      diary.today += 1
      wait(15s)
      expect outline(received(since)) == diary.hold_round()
    }

    kill()
    scenarios.start([])
    expect_same_cards(diary, clients[1])
    expect_same_notes(diary, clients[1])
    expect_same_more_days(diary, clients[1])
    expect_same_news(diary, clients[1], 1)
    expect_same_book(diary, clients[1])
  })
}
