//! A small version of the station's program. It knows the cards and writes the messages, and leaves
//! every question of order and time to the referee.
//!
//! This file is the part to copy. The three modules have the demo's calendar, cards and players,
//! which are for you to replace.
pub mod calendar;
pub mod cards;
pub mod players;

use std::error::Error;
use std::time::{Duration, SystemTime, UNIX_EPOCH};

use stet_referee::{
    restore_game, save_game, Contents, EffectId, ExpectedTurn, Inbox, Instruction, Message, Order,
    Period, Play, Referee, Schedule, Status, Turn, TurnId,
};

use crate::calendar::day_and_time;
use crate::cards::canceled_by;
use crate::players::name_of;

pub type Result<T> = std::result::Result<T, Box<dyn Error>>;

/// What the station sends out. A `Message` is what comes in.
#[derive(Clone, Debug, PartialEq)]
pub struct Notice {
    pub at: SystemTime,
    /// The one seat that may read it, or `None` if it's for the whole table.
    pub to: Option<usize>,
    pub text: String,
}

/// The reports that players sent while the station was down, each kind in the order it arrived.
#[derive(Default)]
pub struct Backlog {
    /// Each has its player's seat and its date.
    pub schedules: Vec<(usize, Schedule, SystemTime)>,
    pub responses: Vec<(TurnId, Play)>,
    /// Each has its player's seat.
    pub take_backs: Vec<(usize, EffectId)>,
    pub plays: Vec<(Play, SystemTime)>,
    /// The table's choices of order, each with the seat that sent it in and its date.
    pub orders: Vec<(usize, Order, SystemTime)>,
}

pub struct Station {
    pub referee: Referee,
    inbox: Inbox,
    pub sent: Vec<Notice>,
    announced: Option<Turn>,
    asked: Option<TurnId>,
    /// The station's clock, which never goes back. A player's date is never taken for the time.
    now: SystemTime,
}

impl Station {
    /// Starts a game. A saved one has to be taken over, so that its outage can't be left out.
    pub fn new(schedules: &[Schedule], allowance: Duration, now: SystemTime) -> Result<Station> {
        let referee = Referee::new(schedules, allowance.into(), now)?;
        Ok(Station::running(referee, Inbox::new(now)?, now))
    }

    /// Takes over a saved game at the end of an outage, and tells everyone where it stands.
    pub fn take_over(saved: &[u8], outage: Period, mut backlog: Backlog) -> Result<Station> {
        let now = outage.until;
        let (referee, inbox) = restore_game(saved)?;
        let mut station = Station::running(referee, inbox, now);

        // A choice of order is too old if it's from before the saved game's latest change. Those
        // keep their dates, so they're refused. A pile that's in use refuses them all below.
        let is_idle = station.referee.status()? == Status::Idle;
        let last_changed = station.referee.last_changed()?;
        let (too_old, mut orders): (Vec<_>, Vec<_>) =
            backlog.orders.into_iter().partition(|(_, _, dated)| is_idle && *dated < last_changed);
        for (seat, order, dated) in too_old {
            let outcome = station.set_order(order, dated);
            station.tell_if_refused(seat, outcome);
        }

        // No deadline is right until the outage and all the schedules are in, so none is announced.
        station.referee.report_outage(&outage)?;
        backlog.schedules.sort_by_key(|(_, _, dated)| now.min(*dated));
        for (seat, schedule, dated) in backlog.schedules {
            let outcome = station.deliver(Contents::Schedule(seat, schedule), dated);
            station.tell_if_refused(seat, outcome);
        }

        // The outage is now the latest change, so the other choices count as of its end.
        orders.sort_by_key(|(_, _, dated)| now.min(*dated));
        for (seat, order, _) in orders {
            let outcome = station.set_order(order, now);
            station.tell_if_refused(seat, outcome);
        }
        for (turn, play) in backlog.responses {
            let outcome = station.respond(turn, &play);
            station.tell_if_refused(play.seat, outcome);
        }
        for (seat, effect) in backlog.take_backs {
            let outcome = station.take_back(seat, effect);
            station.tell_if_refused(seat, outcome);
        }
        for (play, dated) in backlog.plays {
            let outcome = station.play(&play, dated);
            station.tell_if_refused(play.seat, outcome);
        }
        station.wake(now)?;
        Ok(station)
    }

    fn running(referee: Referee, inbox: Inbox, now: SystemTime) -> Station {
        Station { referee, inbox, sent: Vec::new(), announced: None, asked: None, now }
    }

    /// The bytes for `take_over`. Keep them after each `wake` and each message, even a refused one.
    /// The referee's own save isn't enough, since it leaves out the messages that were handled.
    pub fn save(&self) -> Result<Vec<u8>> {
        Ok(save_game(&self.referee, &self.inbox)?)
    }

    /// Call this with the true time before handing over any message. It announces nothing, even if
    /// a pass is overdue.
    pub fn set_clock(&mut self, time: SystemTime) {
        self.now = self.now.max(time);
    }

    pub fn play(&mut self, play: &Play, dated: SystemTime) -> Result<EffectId> {
        self.deliver(Contents::Play(play.clone()), dated)?;
        let id = self.referee.pile()?[0].id;
        self.send(None, format!("{} plays {}.", name_of(play.seat), play.card));
        self.carry_on()?;
        Ok(id)
    }

    /// A response counts when the station gets to it, so it needs no date. A turn that began any
    /// earlier would be running, or over, before its player had heard of it.
    pub fn respond(&mut self, turn: TurnId, play: &Play) -> Result<EffectId> {
        let id = self.referee.respond(turn, play, self.now)?;
        self.send(None, format!("{} responds with {}.", name_of(play.seat), play.card));
        self.carry_on()?;
        Ok(id)
    }

    /// A take-back may begin a turn too, so it also counts when the station gets to it.
    pub fn take_back(&mut self, seat: usize, effect: EffectId) -> Result<()> {
        let taken = self.referee.take_back(seat, effect, self.now)?;
        self.send(None, format!("{} takes back {}.", name_of(seat), taken.play.card));
        self.carry_on()
    }

    /// A schedule takes effect now. Its date only says whether it's older than the one in force.
    pub fn set_schedule(
        &mut self,
        seat: usize,
        schedule: &Schedule,
        dated: SystemTime,
    ) -> Result<()> {
        self.deliver(Contents::Schedule(seat, schedule.clone()), dated)?;
        self.carry_on()
    }

    /// A choice of order begins no turn, so it keeps a past date, and a stale one is refused.
    pub fn set_order(&mut self, order: Order, dated: SystemTime) -> Result<()> {
        let before = self.referee.order()?;
        self.referee.set_order(order, self.now.min(dated))?;
        if order != before {
            let how = match order {
                Order::BySeat => "by seat",
                Order::ByHours => "by hours",
            };
            self.send(None, format!("Turns now go {how}."));
        }
        Ok(())
    }

    /// Answers a player who asks how the round will go. The table doesn't hear that they asked.
    pub fn send_outlook(&mut self, seat: usize) -> Result<()> {
        let describe = |turn: &ExpectedTurn| match turn.deadline {
            Some(deadline) => format!("{} until {}", name_of(turn.seat), day_and_time(deadline)),
            None => format!("{} with no deadline yet", name_of(turn.seat)),
        };
        let turns: Vec<String> = self.referee.outlook()?.iter().map(describe).collect();
        let list = if turns.is_empty() { "no turns to come".into() } else { turns.join(", ") };
        self.send(Some(seat), format!("Outlook: {list}."));
        Ok(())
    }

    /// This is secret, so it tells the table nothing and doesn't call `wake`.
    pub fn pass(&mut self, turn: TurnId, seat: usize) -> Result<()> {
        Ok(self.referee.pass(turn, seat)?)
    }

    /// This is secret too, but the new instruction may want its player asked.
    pub fn set_instruction(
        &mut self,
        seat: usize,
        instruction: &Instruction,
        dated: SystemTime,
    ) -> Result<()> {
        self.deliver(Contents::Instruction(seat, instruction.clone()), dated)?;
        self.ask()
    }

    pub fn turn(&self) -> Result<Option<Turn>> {
        Ok(match self.referee.status()? {
            Status::Waiting(turn) => Some(turn),
            Status::Idle | Status::Ready(_) => None,
        })
    }

    /// When `wake` next has to be called.
    pub fn alarm(&self) -> Result<Option<SystemTime>> {
        Ok(self.turn()?.and_then(|turn| turn.deadline))
    }

    /// Only the timer may call this, or a pass could show that a secret message had come. If it's
    /// on time, the next turn begins as the outlook said, and otherwise it begins now.
    pub fn wake(&mut self, time: SystemTime) -> Result<()> {
        self.set_clock(time);
        let counts_at = self.referee.timer_time(self.now)?;
        if let Some(pass) = self.referee.advance(counts_at)? {
            self.send(None, format!("{} passes.", name_of(pass.seat)));
        }
        if let Status::Ready(effect) = self.referee.status()? {
            let resolution = self.referee.resolve(effect.id, &canceled_by(&effect), counts_at)?;
            self.inbox.note_resolution(self.now)?;
            self.send(None, format!("{} resolves.", effect.play.card));
            for canceled in resolution.canceled {
                self.send(None, format!("{} is canceled.", canceled.play.card));
            }
        }
        self.carry_on()
    }

    /// Stands in for sleeping until `end`, and wakes for each alarm on the way.
    pub fn sleep_until(&mut self, end: SystemTime) -> Result<()> {
        while let Some(alarm) = self.alarm()?.filter(|alarm| *alarm <= end) {
            self.wake(alarm)?;
        }
        self.set_clock(end);
        Ok(())
    }

    /// Passes a message on to the referee at the station's time, unless it's a repeat or too old.
    fn deliver(&mut self, contents: Contents, dated: SystemTime) -> Result<()> {
        let message = Message { contents, dated: micros_since_1970(dated) };
        Ok(self.inbox.deliver(&mut self.referee, &message, self.now)?)
    }

    /// One bad report in a backlog mustn't hold up the game.
    fn tell_if_refused<T>(&mut self, seat: usize, outcome: Result<T>) {
        if let Err(why) = outcome {
            self.send(Some(seat), format!("Your message was refused: {why}."));
        }
    }

    fn carry_on(&mut self) -> Result<()> {
        let turn = self.turn()?;
        if let Some(turn) = turn.as_ref().filter(|_| turn != self.announced) {
            let name = name_of(turn.seat);
            let text = match turn.deadline {
                Some(deadline) => format!("{name} has until {}.", day_and_time(deadline)),
                None => format!("Waiting for {name} to declare more free hours."),
            };
            self.send(None, text);
        }
        self.announced = turn;
        self.ask()
    }

    fn ask(&mut self) -> Result<()> {
        if let Some(turn) = self.referee.question()?.filter(|turn| Some(turn.id) != self.asked) {
            self.asked = Some(turn.id);
            self.send(Some(turn.seat), format!("Will you respond to {}?", turn.effect.play.card));
        }
        Ok(())
    }

    fn send(&mut self, to: Option<usize>, text: String) {
        self.sent.push(Notice { at: self.now, to, text });
    }
}

fn micros_since_1970(time: SystemTime) -> i128 {
    match time.duration_since(UNIX_EPOCH) {
        Ok(after) => after.as_micros() as i128,
        Err(before) => -(before.duration().as_micros() as i128),
    }
}
