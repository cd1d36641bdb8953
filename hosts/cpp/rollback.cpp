#include "rollback.hpp"

#include <cstdio>
#include <cstdlib>
#include <stdexcept>

#include "rollback.h"

namespace {

// Ties a session or a rehearsal to its game.
struct Binding {
  enum class State {
    idle,
    in_call,    // It's in a call to the library, which may be calling the game.
    abandoned,  // Its session or rehearsal was destroyed during that call.
  };

  const char *const owner;  // "Session" or "Rehearsal", for a message.
  rollback::Game &game;
  rollback::FingerprintedGame *const fingerprinted = fingerprints_of(game);
  std::vector<std::uint8_t> snapshot = {};  // Reused for each save. The library keeps a copy.
  State state = State::idle;
};

// The library calls back through plain functions, which find their game here. It's only good until
// the game's code runs, since that may drive another session, or yield its fiber and be resumed on
// another thread. So it's set each time that control passes to the library.
thread_local Binding *current;

// If this were inlined, the compiler could reuse the variable's address from the earlier thread.
[[gnu::noinline]] void make_current(Binding &binding) { current = &binding; }

// What's inside a Session or a Rehearsal: the library's handle for it, and the way to its game.
template <class Handle>
class BoundHandle : public Binding {
 public:
  BoundHandle(const char *name, rollback::Game &its_game) : Binding{name, its_game} {}

  // In the middle of a call the handle is half edited, so using it could corrupt the fight.
  Handle *handle() {
    if (state == State::idle) return &handle_;
    std::fprintf(stderr, "rollback: a Game called the %s that was calling it\n", owner);
    std::abort();
  }

  // Calls one of the library's functions that may call the game.
  auto call_library(auto function, auto... arguments) {
    Handle *const checked = handle();
    state = State::in_call;
    make_current(*this);
    const auto result = function(checked, arguments...);
    state = State::idle;
    return result;
  }

 private:
  Handle handle_ = {};
};

// Passes one of the library's calls on to the current game.
void call_game(auto call) {
  Binding &binding = *current;
  call(binding);
  if (binding.state == Binding::State::abandoned) {
    std::fputs("rollback: a Game returned to a Session or Rehearsal that was destroyed\n", stderr);
    std::abort();
  }

  make_current(binding);
}

// In the middle of a call the handle is half edited, and the game may hold bytes that it was lent. So
// then nothing is freed, which also lets the call find out what happened, should it ever return.
template <class Inner, class Handle>
void destroy(std::unique_ptr<Inner> &inner, void (*drop)(Handle *)) {
  if (inner->state == Binding::State::idle) drop(inner->handle());
  else inner.release()->state = Binding::State::abandoned;
}

}  // namespace

rollback_U8List rollback_Engine_save() {
  rollback_U8List saved;
  call_game([&](Binding &binding) {
    std::vector<std::uint8_t> &snapshot = binding.snapshot;
    snapshot.clear();
    binding.game.save(snapshot);
    saved = {snapshot.data(), snapshot.size(), 0};  // With a capacity of 0, the library copies it.
  });
  return saved;
}

void rollback_Engine_restore(rollback_Bytes snapshot) {
  call_game([&](Binding &binding) { binding.game.restore({snapshot.data, snapshot.size}); });
}

void rollback_Engine_step(std::int64_t frame, const rollback_Inputs *inputs, bool is_replay) {
  call_game([&](Binding &binding) { binding.game.step(frame, {inputs->one, inputs->two}, is_replay); });
}

std::uint32_t rollback_Engine_fingerprint() {
  std::uint32_t fingerprint;
  call_game([&](Binding &binding) { fingerprint = binding.fingerprinted->fingerprint(); });
  return fingerprint;
}

namespace rollback {

static_assert(max_packet_size == rollback_max_packet_size && rollback_max_lead == 120);
static_assert(rollback_max_input_delay == 10);
static_assert(int(Player::one) == rollback_Player_one && int(Player::two) == rollback_Player_two);
static_assert(int(Progress::advanced) == rollback_Progress_advanced &&
              int(Progress::too_far_ahead) == rollback_Progress_too_far_ahead &&
              int(Progress::easing) == rollback_Progress_easing);
static_assert(int(BadPacket::malformed) == rollback_BadPacket_malformed &&
              int(BadPacket::wrong_match) == rollback_BadPacket_wrong_match &&
              int(BadPacket::wrong_player) == rollback_BadPacket_wrong_player &&
              int(BadPacket::restarted) == rollback_BadPacket_restarted &&
              int(BadPacket::impossible) == rollback_BadPacket_impossible);

struct [[gnu::visibility("hidden")]] Session::Inner : BoundHandle<rollback_Session> {};

Session::Session(Config config, Game &game) : inner_(new Inner{{"Session", game}}) {
  if (config.player != Player::one && config.player != Player::two) {
    throw std::invalid_argument("rollback: player has to be Player::one or Player::two");
  }

  if (config.max_rollback < 1 || config.max_rollback > rollback_max_lead) {
    throw std::invalid_argument("rollback: max_rollback has to be from 1 to 120");
  }

  if (config.input_delay < 0 || config.input_delay > rollback_max_input_delay) {
    throw std::invalid_argument("rollback: input_delay has to be from 0 to 10");
  }

  const bool offers_fingerprints = inner_->fingerprinted != nullptr;
  const rollback_Config plain = {.match_id = config.match_id,
                                 .player = static_cast<rollback_Player>(config.player),
                                 .max_rollback = config.max_rollback,
                                 .offers_fingerprints = offers_fingerprints,
                                 .input_delay = config.input_delay};
  rollback_Session_new(&plain, inner_->handle());
}

Session::~Session() { destroy(inner_, rollback_drop_Session); }

std::optional<BadPacket> Session::receive(std::span<const std::uint8_t> packet) {
  const auto result = rollback_Session_receive(inner_->handle(), {packet.data(), packet.size()});
  if (result.kind == rollback_NothingOrBadPacket_ok) return std::nullopt;
  return static_cast<BadPacket>(result.failed);
}

Progress Session::advance(Buttons buttons) {
  return static_cast<Progress>(inner_->call_library(rollback_Session_advance, buttons));
}

std::int64_t Session::settle() { return inner_->call_library(rollback_Session_settle); }

std::vector<std::uint8_t> Session::packet() const {
  std::vector<std::uint8_t> packet;
  packet.reserve(max_packet_size);  // So that nothing throws while the library's list is held.
  rollback_U8List bytes = rollback_Session_packet(inner_->handle());
  packet.assign(bytes.data, bytes.data + bytes.size);
  rollback_drop_U8List(&bytes);
  return packet;
}

std::int64_t Session::frame() const { return rollback_Session_frame(inner_->handle()); }

std::int64_t Session::confirmed_frames() const {
  return rollback_Session_confirmed_frames(inner_->handle());
}

std::int64_t Session::delivered_frames() const {
  return rollback_Session_delivered_frames(inner_->handle());
}

std::int64_t Session::agreed_frames() const {
  return rollback_Session_agreed_frames(inner_->handle());
}

std::optional<Drift> Session::drift() const {
  const auto drift = rollback_Session_drift(inner_->handle());
  if (!drift.is_some) return std::nullopt;
  return Drift{drift.value.checkpoint, drift.value.here, drift.value.there};
}

std::int64_t Session::delivered_checkpoint() const {
  return rollback_Session_delivered_checkpoint(inner_->handle());
}

bool Session::peer_lacks_fingerprints() const {
  return rollback_Session_peer_lacks_fingerprints(inner_->handle());
}

struct [[gnu::visibility("hidden")]] Rehearsal::Inner : BoundHandle<rollback_Rehearsal> {};

Rehearsal::Rehearsal(int depth, Game &game) : inner_(new Inner{{"Rehearsal", game}}) {
  if (depth < 1 || depth > rollback_max_lead) {
    throw std::invalid_argument("rollback: depth has to be from 1 to 120");
  }

  if (!inner_->fingerprinted) {
    throw std::invalid_argument("rollback: a Rehearsal needs a FingerprintedGame");
  }

  rollback_Rehearsal_new(depth, inner_->handle());
}

Rehearsal::~Rehearsal() { destroy(inner_, rollback_drop_Rehearsal); }

std::optional<Mismatch> Rehearsal::advance(Inputs inputs) {
  const rollback_Inputs plain = {.one = inputs.one, .two = inputs.two};
  const auto mismatch = inner_->call_library(rollback_Rehearsal_advance, &plain);
  if (!mismatch.is_some) return std::nullopt;
  return Mismatch{mismatch.value.frame, mismatch.value.first, mismatch.value.replayed};
}

}  // namespace rollback
