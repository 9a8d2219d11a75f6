//! Plays random games whose messages are late, repeated and misdated. A clerk who forgets nothing,
//! and knows nothing of outages, says which of them should count.
use std::time::{Duration, SystemTime};

use station::calendar::{at, daily};
use station::cards::card;
use station::players::name_of;
use station::{Backlog, Notice, Result, Station};
use stet_referee::{Instruction, Order, Period, Play, Schedule, Target};

use crate::dice::Dice;

const PLAYERS: usize = 3;

#[derive(Clone, Debug, PartialEq)]
enum Contents {
    Play(Play),
    Schedule(Schedule),
    Instruction(Instruction),
}

#[derive(Clone, Debug, PartialEq)]
struct Letter {
    seat: usize,
    contents: Contents,
    dated: SystemTime,
}

#[derive(Default)]
struct Clerk {
    handled: Vec<Letter>,
    cards_on_pile: usize,
    is_card_fresh: bool,
    /// When the table last heard that a card was played or resolved.
    latest_card: Option<SystemTime>,
    /// The date that each player's last accepted schedule or instruction counts as having.
    schedule_dates: [Option<SystemTime>; PLAYERS],
    instruction_dates: [Option<SystemTime>; PLAYERS],
    always_passes: [bool; PLAYERS],
}

impl Clerk {
    fn accepts(&mut self, letter: &Letter, now: SystemTime) -> bool {
        let is_repeat = self.handled.contains(letter);
        self.handled.push(letter.clone());
        let last = match letter.contents {
            Contents::Play(_) => {
                return !is_repeat
                    && self.cards_on_pile == 0
                    && Some(letter.dated) >= self.latest_card
            }
            Contents::Schedule(_) => &mut self.schedule_dates[letter.seat],
            Contents::Instruction(_) => &mut self.instruction_dates[letter.seat],
        };
        let date = Some(letter.dated.min(now));
        let is_accepted = !is_repeat && date >= *last;
        if is_accepted {
            *last = date;
            if let Contents::Instruction(instruction) = &letter.contents {
                self.always_passes[letter.seat] = *instruction != Instruction::AlwaysAsk;
            }
        }
        is_accepted
    }

    fn hear(&mut self, notice: &Notice) {
        if notice.text.contains(" plays ") || notice.text.contains(" responds ") {
            self.cards_on_pile += 1;
            self.is_card_fresh = true;
            self.latest_card = Some(notice.at);
        } else if notice.text.ends_with(" resolves.") {
            self.cards_on_pile -= 1;
            self.latest_card = Some(notice.at);
        } else if notice.text.contains(" takes back ") {
            self.cards_on_pile -= 1;
            self.is_card_fresh = false;
        } else if notice.text.ends_with(" passes.") {
            self.is_card_fresh = false;
        }
    }
}

struct Table {
    seed: u64,
    dice: Dice,
    station: Station,
    clerk: Clerk,
    now: SystemTime,
}

impl Table {
    /// Times that are equal or nearly so come up often.
    fn gap(&mut self) -> Duration {
        Duration::from_micros(self.dice.pick(&[0, 0, 0, 1, 1_000_000, 60_000_000, 3_600_000_000]))
    }

    fn letter(&mut self) -> Letter {
        if !self.clerk.handled.is_empty() && self.dice.below(3) == 0 {
            let oldest = self.clerk.handled.len().saturating_sub(self.dice.pick(&[3, 10, 1000]));
            return self.dice.pick(&self.clerk.handled[oldest..]);
        }

        let seat = self.dice.below(PLAYERS as u64) as usize;
        let (gap, scale) = (self.gap(), self.dice.pick(&[1, 1, 1, 30, 1_000_000_000]));
        let dated = self.dice.pick(&[self.now - gap * scale, self.now + gap * scale]);
        let name = self.dice.pick(&["Blizzard", "Aurora"]);
        let contents = match self.dice.below(4) {
            0 => Contents::Instruction(
                self.dice.pick(&[Instruction::AlwaysAsk, Instruction::PassUnless(vec![])]),
            ),
            1 | 2 => Contents::Play(card(seat, name, Target::Player(self.dice.pick(&[0, 1])))),
            _ => Contents::Schedule(Schedule::with_defaults(daily(self.dice.below(2), 24, 10))),
        };
        Letter { seat, contents, dated }
    }

    fn deliver(&mut self) -> Result<()> {
        let letter = self.letter();
        let before = self.station.referee.save()?;
        let is_accepted = match &letter.contents {
            Contents::Play(play) => self.station.play(play, letter.dated).is_ok(),
            Contents::Schedule(schedule) => {
                self.station.set_schedule(letter.seat, schedule, letter.dated).is_ok()
            }
            Contents::Instruction(instruction) => {
                self.station.set_instruction(letter.seat, instruction, letter.dated).is_ok()
            }
        };
        assert_eq!(
            is_accepted,
            self.clerk.accepts(&letter, self.now),
            "seed {}: {letter:?}",
            self.seed
        );
        if !is_accepted {
            assert_eq!(self.station.sent, [], "seed {}", self.seed);
            assert_eq!(self.station.referee.save()?, before, "seed {}", self.seed);
        }
        Ok(())
    }

    /// The station goes down, and some messages wait for it.
    fn restart(&mut self) -> Result<()> {
        let outage = Period { from: self.now, until: self.now + self.gap() };
        self.now = outage.until;
        let mut backlog = Backlog::default();
        if let Some(turn) = self.station.turn()?.filter(|_| self.dice.below(2) == 0) {
            backlog.take_backs.push((turn.effect.play.seat, turn.effect.id));
        }
        let (mut plays, mut schedules) = (Vec::new(), Vec::new());
        for _ in 0..self.dice.below(8) {
            let letter = self.letter();
            match letter.contents.clone() {
                Contents::Play(play) => {
                    backlog.plays.push((play.clone(), letter.dated));
                    plays.push((play, letter));
                }
                Contents::Schedule(schedule) => {
                    backlog.schedules.push((letter.seat, schedule, letter.dated));
                    schedules.push(letter);
                }
                // A backlog has none of these, since they're handed over afterward.
                Contents::Instruction(_) => {}
            }
        }

        let take_back = backlog.take_backs.first().copied();
        self.station = Station::take_over(&self.station.save()?, outage, backlog)?;
        let mut answers = self.station.sent.drain(..).filter(|notice| {
            ["refused", " plays ", " takes back "].iter().any(|it| notice.text.contains(it))
        });
        let mut expect = |to: Option<usize>, text: &str| {
            let answer = answers.next().filter(|it| it.to == to && it.text.contains(text));
            answer.unwrap_or_else(|| panic!("seed {}: {to:?} should hear {text:?}", self.seed))
        };

        schedules.sort_by_key(|letter| letter.dated.min(self.now));
        for letter in &schedules {
            if !self.clerk.accepts(letter, self.now) {
                expect(Some(letter.seat), "refused");
            }
        }
        match take_back {
            Some((_, _)) if self.clerk.is_card_fresh => {
                self.clerk.hear(&expect(None, " takes back "))
            }
            Some((seat, _)) => _ = expect(Some(seat), "refused"),
            None => {}
        }
        for (play, letter) in &plays {
            if self.clerk.accepts(letter, self.now) {
                let text = format!("{} plays {}.", name_of(play.seat), play.card);
                self.clerk.hear(&expect(None, &text));
            } else {
                expect(Some(letter.seat), "refused");
            }
        }
        assert_eq!(answers.next(), None, "seed {}", self.seed);
        Ok(())
    }

    fn take_a_step(&mut self) -> Result<()> {
        match (self.dice.below(12), self.station.turn()?) {
            (0..=4, _) => self.deliver()?,
            (5, _) => self.restart()?,
            (6, Some(turn)) if self.clerk.cards_on_pile == 1 => {
                let response = card(turn.seat, "Tailwind", Target::Effect(turn.effect.id));
                self.station.respond(turn.id, &response)?;
            }
            (7 | 8, Some(turn)) if self.clerk.is_card_fresh => {
                self.station.take_back(turn.effect.play.seat, turn.effect.id)?;
            }
            _ => {
                let gap = self.gap();
                self.now += gap;
                self.station.sleep_until(self.now)?;
            }
        }
        self.station.sent.drain(..).for_each(|notice| self.clerk.hear(&notice));

        let asked = self.station.turn()?.filter(|turn| !self.clerk.always_passes[turn.seat]);
        assert_eq!(self.station.referee.question()?, asked, "seed {}", self.seed);
        Ok(())
    }
}

#[test]
fn a_message_counts_exactly_when_the_clerk_says_so() -> Result<()> {
    for seed in 0..400 {
        let now = at(1, 0, 0);
        let schedules = vec![Schedule::with_defaults(daily(0, 24, 10)); PLAYERS];
        let mut station = Station::new(&schedules, Duration::from_secs(30), now)?;
        station.set_order([Order::BySeat, Order::ByHours][seed as usize % 2], now)?;
        station.sent.clear();

        let clerk = Clerk { schedule_dates: [Some(now); PLAYERS], ..Clerk::default() };
        let mut table = Table { seed, dice: Dice(seed), station, clerk, now };
        (0..300).try_for_each(|_| table.take_a_step())?;
    }
    Ok(())
}
