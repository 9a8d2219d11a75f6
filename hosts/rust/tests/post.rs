//! Plays random games whose messages are late, repeated and misdated. A clerk who forgets nothing,
//! and knows nothing of outages, says which of them should count.
mod dice;

use std::time::{Duration, SystemTime};

use dice::Dice;
use station::{at, card, daily, name_of, Backlog, Message, Result, Station};
use stet_referee::{Order, Period, Play, Schedule, Target};

const PLAYERS: usize = 3;

#[derive(Clone, Debug, PartialEq)]
enum Contents {
    Play(Play),
}

#[derive(Clone, Debug, PartialEq)]
struct Letter {
    seat: usize,
    contents: Contents,
    dated: SystemTime,
}

#[derive(Default)]
struct Clerk {
    handled: Vec<Letter>,
    cards_on_pile: usize,
    /// When the table last heard that a card was played or resolved.
    latest_card: Option<SystemTime>,
}

impl Clerk {
    fn accepts(&mut self, letter: &Letter) -> bool {
        let is_repeat = self.handled.contains(letter);
        self.handled.push(letter.clone());
        match letter.contents {
            Contents::Play(_) => {
                !is_repeat && self.cards_on_pile == 0 && Some(letter.dated) >= self.latest_card
            }
        }
    }

    fn hear(&mut self, message: &Message) {
        if message.text.contains(" plays ") || message.text.contains(" responds ") {
            self.cards_on_pile += 1;
            self.latest_card = Some(message.at);
        } else if message.text.ends_with(" resolves.") {
            self.cards_on_pile -= 1;
            self.latest_card = Some(message.at);
        } else if message.text.contains(" takes back ") {
            self.cards_on_pile -= 1;
        }
    }
}

struct Table {
    seed: u64,
    dice: Dice,
    station: Station,
    clerk: Clerk,
    now: SystemTime,
}

impl Table {
    /// Times that are equal or nearly so come up often.
    fn gap(&mut self) -> Duration {
        Duration::from_micros(self.dice.pick(&[0, 0, 0, 1, 1_000_000, 60_000_000, 3_600_000_000]))
    }

    fn letter(&mut self) -> Letter {
        if !self.clerk.handled.is_empty() && self.dice.below(3) == 0 {
            let oldest = self.clerk.handled.len().saturating_sub(self.dice.pick(&[3, 10, 1000]));
            return self.dice.pick(&self.clerk.handled[oldest..]);
        }

        let seat = self.dice.below(PLAYERS as u64) as usize;
        let (gap, scale) = (self.gap(), self.dice.pick(&[1, 1, 1, 30, 1_000_000_000]));
        let dated = self.dice.pick(&[self.now - gap * scale, self.now + gap * scale]);
        let name = self.dice.pick(&["Blizzard", "Aurora"]);
        let contents = Contents::Play(card(seat, name, Target::Player(self.dice.pick(&[0, 1]))));
        Letter { seat, contents, dated }
    }

    fn deliver(&mut self) -> Result<()> {
        let letter = self.letter();
        let before = self.station.referee.save()?;
        let is_accepted = match &letter.contents {
            Contents::Play(play) => self.station.play(play, letter.dated).is_ok(),
        };
        assert_eq!(is_accepted, self.clerk.accepts(&letter), "seed {}: {letter:?}", self.seed);
        if !is_accepted {
            assert_eq!(self.station.sent, [], "seed {}", self.seed);
            assert_eq!(self.station.referee.save()?, before, "seed {}", self.seed);
        }
        Ok(())
    }

    /// The station goes down, and some messages wait for it.
    fn restart(&mut self) -> Result<()> {
        let outage = Period { from: self.now, until: self.now + self.gap() };
        self.now = outage.until;
        let mut backlog = Backlog::default();
        if let Some(turn) = self.station.turn()?.filter(|_| self.dice.below(2) == 0) {
            backlog.take_backs.push((turn.effect.play.seat, turn.effect.id));
        }
        let letters: Vec<Letter> = (0..self.dice.below(5)).map(|_| self.letter()).collect();
        for letter in &letters {
            match &letter.contents {
                Contents::Play(play) => backlog.plays.push((play.clone(), letter.dated)),
            }
        }

        let take_backs = backlog.take_backs.len();
        self.station = Station::take_over(&self.station.save()?, outage, backlog)?;
        let mut answers = self.station.sent.drain(..).filter(|message| {
            ["refused", " plays ", " takes back "].iter().any(|it| message.text.contains(it))
        });
        answers.by_ref().take(take_backs).for_each(|answer| self.clerk.hear(&answer));
        for letter in &letters {
            let answer = answers.next().expect("an answer to each play");
            let (to, text) = match (&letter.contents, self.clerk.accepts(letter)) {
                (Contents::Play(play), true) => {
                    (None, format!("{} plays {}.", name_of(play.seat), play.card))
                }
                (_, false) => (Some(letter.seat), "Your message was refused".into()),
            };
            let is_right = answer.to == to && answer.text.starts_with(&text);
            assert!(is_right, "seed {}: {letter:?} got {answer:?}", self.seed);
            self.clerk.hear(&answer);
        }
        assert_eq!(answers.next(), None, "seed {}", self.seed);
        Ok(())
    }

    fn take_a_step(&mut self) -> Result<()> {
        let is_fresh = self.clerk.cards_on_pile == 1 && self.station.referee.passed()?.is_empty();
        match (self.dice.below(12), self.station.turn()?) {
            (0..=4, _) => self.deliver()?,
            (5, _) => self.restart()?,
            (6, Some(turn)) if is_fresh => {
                let response = card(turn.seat, "Tailwind", Target::Effect(turn.effect.id));
                self.station.respond(turn.id, &response, self.now)?;
            }
            (7 | 8, Some(turn)) => {
                // It may be too late, and the clerk goes by what the table hears.
                _ = self.station.take_back(turn.effect.play.seat, turn.effect.id, self.now);
            }
            _ => {
                let gap = self.gap();
                self.now += gap;
                self.station.sleep_until(self.now)?;
            }
        }
        self.station.sent.drain(..).for_each(|message| self.clerk.hear(&message));
        Ok(())
    }
}

#[test]
fn a_message_counts_exactly_when_the_clerk_says_so() -> Result<()> {
    for seed in 0..400 {
        let now = at(1, 0, 0);
        let schedules = vec![Schedule::with_defaults(daily(0, 24, 10)); PLAYERS];
        let mut station = Station::new(&schedules, Duration::from_secs(30), now)?;
        station.set_order([Order::BySeat, Order::ByHours][seed as usize % 2], now)?;
        station.sent.clear();

        let mut table = Table { seed, dice: Dice(seed), station, clerk: Clerk::default(), now };
        (0..200).try_for_each(|_| table.take_a_step())?;
    }
    Ok(())
}
