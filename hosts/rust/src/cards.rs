//! The demo's cards.
use stet_referee::{Effect, EffectId, Play, Target};

pub fn card(seat: usize, name: &str, target: Target) -> Play {
    Play { seat, card: name.into(), tags: Vec::new(), targets: vec![target] }
}

/// The one card rule that matters to the pile: a Forecast cancels the effects that it targets.
pub fn canceled_by(effect: &Effect) -> Vec<EffectId> {
    let id_of = |target: &Target| match target {
        Target::Effect(id) if effect.play.card == "Forecast" => Some(*id),
        _ => None,
    };
    effect.play.targets.iter().filter_map(id_of).collect()
}
