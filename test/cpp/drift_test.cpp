// Tests that two sessions tell when their games differ, and only then.
#include <utility>

#include "check.hpp"
#include "counter.hpp"
#include "diarist.hpp"
#include "pair.hpp"
#include "random_duel.hpp"

using namespace rollback;

namespace {

void a_checkpoint_is_confirmed_then_agreed_then_known_to_be_delivered() {
  Pair<> pair = {.max_rollback = 30};
  pair.play(10);
  CHECK(pair.one_game.fingerprints == 1 && pair.one_game.last_fingerprint == 10);
  CHECK(pair.two_game.fingerprints == 1 && pair.two_game.last_fingerprint == 20);

  for (int swaps = 1; swaps <= 3; swaps++) {
    pair.swap();
    for (const auto *game : {&pair.one_game, &pair.two_game}) {
      CHECK(game->fingerprints == 2 && game->last_fingerprint == 30);
    }

    for (const Session *session : {&pair.one, &pair.two}) {
      CHECK(session->confirmed_frames() == 10);
      CHECK(session->agreed_frames() == (swaps >= 2 ? 10 : 0));
      CHECK(session->delivered_checkpoint() == (swaps >= 3 ? 10 : 0));
      CHECK(!session->drift() && !session->peer_lacks_fingerprints());
    }
  }
}

// The slips are player two's, and the drift is as player one is to report it.
void check_100_frames(std::map<std::int64_t, int> slips, int agreed, std::optional<Drift> drift) {
  Pair pair;
  pair.two_game.slips = slips;
  pair.play_with_swaps(100);
  CHECK(pair.one.confirmed_frames() == 100 && pair.two.confirmed_frames() == 100);
  CHECK(pair.one.agreed_frames() == agreed && pair.two.agreed_frames() == agreed);
  CHECK(pair.one.drift() == drift);
  if (drift) std::swap(drift->here, drift->there);
  CHECK(pair.two.drift() == drift);
}

void a_slip_is_reported_at_the_next_checkpoint() {
  check_100_frames({}, 100, std::nullopt);
  check_100_frames({{19, 1}}, 10, Drift{20, 60, 61});
  check_100_frames({{20, 1}}, 20, Drift{30, 90, 91});
  check_100_frames({{0, 1}}, 0, Drift{10, 30, 31});
}

void a_difference_that_heals_is_only_seen_if_it_spans_a_checkpoint() {
  check_100_frames({{12, 1}, {25, -1}}, 10, Drift{20, 60, 61});
  check_100_frames({{12, 1}, {15, -1}}, 100, std::nullopt);
}

void one_packet_brings_the_longest_backlog_with_no_input_delay() {
  Pair<> pair = {.max_rollback = 120};
  pair.two_game.slips[239] = 1;
  play_until(pair.one, 120, 0xffff'ffff);
  play_until(pair.two, 120, 0);
  CHECK(!pair.two.receive(pair.one.packet()));
  play_until(pair.two, 240, 0);
  CHECK(!pair.one.receive(pair.two.packet()));
  play_until(pair.one, 360, 0xffff'ffff);
  CHECK(pair.one.agreed_frames() == 120 && !pair.one.drift());

  const auto packet = pair.one.packet();
  CHECK(packet.size() <= 1200 && !pair.two.receive(packet));
  pair.two.settle();
  CHECK(pair.two.agreed_frames() == 230);
  CHECK(pair.two.drift() == (Drift{240, 0xffff'ff11, 0xffff'ff10}));

  CHECK(!pair.one.receive(pair.two.packet()));
  pair.one.settle();
  CHECK(pair.one.agreed_frames() == 230);
  CHECK(pair.one.drift() == (Drift{240, 0xffff'ff10, 0xffff'ff11}));
}

void one_swap_shows_that_the_other_game_offers_none() {
  Pair<Counter, PlainCounter> pair;
  pair.play(1);
  CHECK(!pair.one.peer_lacks_fingerprints());
  pair.swap();
  CHECK(pair.one.peer_lacks_fingerprints() && !pair.two.peer_lacks_fingerprints());

  // Having a method of that name isn't an offer.
  pair.play_with_swaps(100);
  CHECK(pair.one_game.fingerprints == 10 && pair.two_game.fingerprints == 0);
}

// Plays a duel with fingerprints and without, side by side. Returns the frames that both agreed.
std::int64_t check_that_comparing_is_free(const sim::Setup &setup) {
  sim::Match<Diarist<duel::Engine>> match(setup);
  sim::Match<Diarist<duel::PlainEngine>> plain(setup);
  while (!duel::is_finished(match)) {
    CHECK(match.now < 1'000'000);
    match.tick();
    plain.tick();
    for (int side : {0, 1}) {
      auto &with = match.machines[side];
      auto &without = plain.machines[side];
      std::vector<Entry> diary = with.game.take_diary();
      std::erase_if(diary, [](const Entry &entry) { return entry.kind == Call::fingerprint; });
      CHECK(diary == without.game.take_diary());
      CHECK(!with.session.drift());
      CHECK(with.stalls.size() == without.stalls.size());
      CHECK(with.easings.size() == without.easings.size());
      CHECK(with.session.confirmed_frames() == without.session.confirmed_frames());
      CHECK(with.session.delivered_frames() == without.session.delivered_frames());
    }
  }

  const duel::State truth = duel::fight_with_no_lag(setup).back();
  for (const auto &machine : match.machines) {
    CHECK(duel::is_decided(machine) && machine.game.state == truth);
    CHECK(machine.session.delivered_frames() >= truth.frames);
  }

  const auto &[one, two] = match.machines;
  return std::min(one.session.agreed_frames(), two.session.agreed_frames());
}

void a_sound_duel_never_drifts_and_plays_as_it_would_without_fingerprints() {
  for (unsigned seed = 0; seed < 1000; seed++) {
    sim::Setup setup = duel::random_setup(seed);
    check_that_comparing_is_free(setup);
    check_that_comparing_is_free(duel::random_setup_with_delays(seed));

    duel::follow(setup, duel::comeback);
    for (sim::Side &side : setup.sides) side.link.percent_damaged = 20;
    CHECK(check_that_comparing_is_free(setup) >= 160);
  }
}

// A duel whose snapshot leaves out one field.
struct Forgetful : duel::Engine {
  void restore(std::span<const std::uint8_t> snapshot) noexcept override {
    const int stun = state.fighters[0].stun;
    duel::Engine::restore(snapshot);
    state.fighters[0].stun = stun;
  }
};

void a_duel_with_a_bad_snapshot_ends_alike_or_is_void_on_both_sides(
    sim::Setup (*make_setup)(unsigned seed)) {
  int voided = 0;
  for (unsigned seed = 0; seed < 1000; seed++) {
    sim::Match<Forgetful> match(make_setup(seed));
    for (; !duel::is_finished(match); match.tick()) CHECK(match.now < 1'000'000);

    const auto &[one, two] = match.machines;
    CHECK(duel::is_void(one) == duel::is_void(two));
    if (duel::is_void(one)) {
      const auto [checkpoint, here, there] = *one.session.drift();
      CHECK(two.session.drift() == (Drift{checkpoint, there, here}));
      voided++;
    } else {
      CHECK(one.game.state == two.game.state);
    }
  }

  std::printf("With a field left out of the snapshot, %d of 1000 duels were void.\n", voided);
  CHECK(100 < voided && voided < 900);
}

}  // namespace

int main() {
  a_checkpoint_is_confirmed_then_agreed_then_known_to_be_delivered();
  a_slip_is_reported_at_the_next_checkpoint();
  a_difference_that_heals_is_only_seen_if_it_spans_a_checkpoint();
  one_packet_brings_the_longest_backlog_with_no_input_delay();
  one_swap_shows_that_the_other_game_offers_none();
  a_sound_duel_never_drifts_and_plays_as_it_would_without_fingerprints();
  a_duel_with_a_bad_snapshot_ends_alike_or_is_void_on_both_sides(duel::random_setup);
  a_duel_with_a_bad_snapshot_ends_alike_or_is_void_on_both_sides(duel::random_setup_with_delays);
  std::puts("drift_test: passed");
}
