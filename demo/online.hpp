// The duel as an online match: how one is set up, how it should go, and when it's over.
#pragma once

#include "duel.hpp"
#include "match.hpp"

namespace duel {

inline void follow(sim::Setup &setup, const Scripts &scripts) {
  for (int at : {0, 1}) setup.sides[at].buttons = std::bind_front(buttons_at, scripts[at]);
}

inline sim::Setup comeback_over(sim::Conditions from_one, sim::Conditions from_two) {
  sim::Setup setup = {.sides = {{{.link = from_one}, {.link = from_two}}}};
  follow(setup, comeback);
  return setup;
}

inline sim::Setup comeback_over(sim::Conditions both_ways) {
  return comeback_over(both_ways, both_ways);
}

// Plays the fight on one couch, without the library. Returns the state after each frame.
inline std::vector<State> fight_with_no_lag(const sim::Setup &setup) {
  std::vector<State> states;
  for (State state; !state.is_over(); states.push_back(state)) {
    state.step(setup.inputs_on(state.frames));
  }
  return states;
}

// A last blow on the screen may rest on a guess, or on a bug. It only counts once it's agreed. That
// takes the next checkpoint, so a machine plays on after it.
template <class Game>
bool is_decided(const sim::Machine<Game> &machine) {
  return machine.game.state.is_over() && machine.session.agreed_frames() >= machine.game.state.frames;
}

template <class Game>
bool is_void(const sim::Machine<Game> &machine) {
  return !is_decided(machine) && machine.session.drift();
}

// The other side needs this one's fingerprints to reach the same verdict.
template <class Game>
bool may_leave(const sim::Machine<Game> &machine) {
  const rollback::Session &session = machine.session;
  if (is_void(machine)) return session.delivered_checkpoint() >= session.drift()->checkpoint;
  return is_decided(machine) && session.delivered_checkpoint() >= machine.game.state.frames;
}

template <class Game>
bool is_finished(const sim::Match<Game> &match) {
  return may_leave(match.machines[0]) && may_leave(match.machines[1]);
}

}  // namespace duel
