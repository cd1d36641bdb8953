#include "rollback.hpp"

#include <cstdio>
#include <cstdlib>
#include <stdexcept>

#include "rollback.h"

namespace {

// Where one session's or rehearsal's callbacks go.
struct Callee {
  rollback::Game &game;
  rollback::FingerprintedGame *const fingerprinted = fingerprints_of(game);
  std::vector<std::uint8_t> snapshot = {};  // Reused for each save. The library keeps a copy.
  bool is_in_call = false;
  bool is_abandoned = false;  // Its session or rehearsal was destroyed during that call.
};

// The library calls back through plain functions, which find their game here. It's only good until
// the game's code runs, since that may drive another session, or yield its fiber and be resumed on
// another thread. So it's set each time that control passes to the library.
thread_local Callee *current;

// If this were inlined, the compiler could reuse the variable's address from the earlier thread.
[[gnu::noinline]] void make_current(Callee &callee) { current = &callee; }

// A call into the library that may call the game.
class Call {
 public:
  explicit Call(Callee &callee) : callee_(callee) {
    callee_.is_in_call = true;
    make_current(callee_);
  }

  ~Call() { callee_.is_in_call = false; }

 private:
  Callee &callee_;
};

// A call from the library to the game.
struct Callback {
  Callee &callee = *current;

  ~Callback() {
    if (callee.is_abandoned) {
      std::fputs("rollback: a Game returned to a Session or Rehearsal that was destroyed\n", stderr);
      std::abort();
    }

    make_current(callee);
  }
};

// In the middle of a call the handle is half edited, and the game may hold bytes that it was lent. So
// then nothing is freed, which also lets the call find out what happened, should it ever return.
template <class Inner, class Handle>
void destroy(std::unique_ptr<Inner> &inner, void (*drop)(Handle *)) {
  if (inner->callee.is_in_call) inner.release()->callee.is_abandoned = true;
  else drop(&inner->handle);
}

}  // namespace

rollback_U8List rollback_Engine_save() {
  const Callback callback;
  std::vector<std::uint8_t> &snapshot = callback.callee.snapshot;
  snapshot.clear();
  callback.callee.game.save(snapshot);
  return {snapshot.data(), snapshot.size(), 0};  // With a capacity of 0, the library copies it.
}

void rollback_Engine_restore(rollback_Bytes snapshot) {
  const Callback callback;
  callback.callee.game.restore({snapshot.data, snapshot.size});
}

void rollback_Engine_step(std::int64_t frame, const rollback_Inputs *inputs, bool is_replay) {
  const Callback callback;
  callback.callee.game.step(frame, {inputs->one, inputs->two}, is_replay);
}

std::uint32_t rollback_Engine_fingerprint() {
  const Callback callback;
  return callback.callee.fingerprinted->fingerprint();
}

namespace rollback {

static_assert(max_packet_size == rollback_max_packet_size && rollback_max_lead == 120);
static_assert(rollback_max_input_delay == 10);
static_assert(int(Player::one) == rollback_Player_one && int(Player::two) == rollback_Player_two);
static_assert(int(Progress::advanced) == rollback_Progress_advanced &&
              int(Progress::too_far_ahead) == rollback_Progress_too_far_ahead &&
              int(Progress::easing) == rollback_Progress_easing);
static_assert(int(BadPacket::malformed) == rollback_BadPacket_malformed &&
              int(BadPacket::wrong_match) == rollback_BadPacket_wrong_match &&
              int(BadPacket::wrong_player) == rollback_BadPacket_wrong_player &&
              int(BadPacket::restarted) == rollback_BadPacket_restarted &&
              int(BadPacket::impossible) == rollback_BadPacket_impossible);

struct [[gnu::visibility("hidden")]] Session::Inner {
  Callee callee;
  rollback_Session handle = {};
};

// In the middle of a call the handle is half edited, so using it could corrupt the fight.
Session::Inner &Session::inner() const {
  if (!inner_->callee.is_in_call) return *inner_;
  std::fputs("rollback: a Game called the Session that was calling it\n", stderr);
  std::abort();
}

Session::Session(Config config, Game &game) : inner_(new Inner{{game}}) {
  if (config.player != Player::one && config.player != Player::two) {
    throw std::invalid_argument("rollback: player has to be Player::one or Player::two");
  }

  if (config.max_rollback < 1 || config.max_rollback > rollback_max_lead) {
    throw std::invalid_argument("rollback: max_rollback has to be from 1 to 120");
  }

  if (config.input_delay < 0 || config.input_delay > rollback_max_input_delay) {
    throw std::invalid_argument("rollback: input_delay has to be from 0 to 10");
  }

  const bool offers_fingerprints = inner().callee.fingerprinted != nullptr;
  const rollback_Config plain = {.match_id = config.match_id,
                                 .player = static_cast<rollback_Player>(config.player),
                                 .max_rollback = config.max_rollback,
                                 .offers_fingerprints = offers_fingerprints,
                                 .input_delay = config.input_delay};
  rollback_Session_new(&plain, &inner().handle);
}

Session::~Session() { destroy(inner_, rollback_drop_Session); }

std::optional<BadPacket> Session::receive(std::span<const std::uint8_t> packet) {
  const auto result = rollback_Session_receive(&inner().handle, {packet.data(), packet.size()});
  if (result.kind == rollback_NothingOrBadPacket_ok) return std::nullopt;
  return static_cast<BadPacket>(result.failed);
}

Progress Session::advance(Buttons buttons) {
  auto &[callee, handle] = inner();
  const Call call(callee);
  return static_cast<Progress>(rollback_Session_advance(&handle, buttons));
}

std::int64_t Session::settle() {
  auto &[callee, handle] = inner();
  const Call call(callee);
  return rollback_Session_settle(&handle);
}

std::vector<std::uint8_t> Session::packet() const {
  std::vector<std::uint8_t> packet;
  packet.reserve(max_packet_size);  // So that nothing throws while the library's list is held.
  rollback_U8List bytes = rollback_Session_packet(&inner().handle);
  packet.assign(bytes.data, bytes.data + bytes.size);
  rollback_drop_U8List(&bytes);
  return packet;
}

std::int64_t Session::frame() const { return rollback_Session_frame(&inner().handle); }

std::int64_t Session::confirmed_frames() const {
  return rollback_Session_confirmed_frames(&inner().handle);
}

std::int64_t Session::delivered_frames() const {
  return rollback_Session_delivered_frames(&inner().handle);
}

std::int64_t Session::agreed_frames() const {
  return rollback_Session_agreed_frames(&inner().handle);
}

std::optional<Drift> Session::drift() const {
  const auto drift = rollback_Session_drift(&inner().handle);
  if (!drift.is_some) return std::nullopt;
  return Drift{drift.value.checkpoint, drift.value.here, drift.value.there};
}

std::int64_t Session::delivered_checkpoint() const {
  return rollback_Session_delivered_checkpoint(&inner().handle);
}

bool Session::peer_lacks_fingerprints() const {
  return rollback_Session_peer_lacks_fingerprints(&inner().handle);
}

struct [[gnu::visibility("hidden")]] Rehearsal::Inner {
  Callee callee;
  rollback_Rehearsal handle = {};
};

Rehearsal::Inner &Rehearsal::inner() const {
  if (!inner_->callee.is_in_call) return *inner_;
  std::fputs("rollback: a Game called the Rehearsal that was calling it\n", stderr);
  std::abort();
}

Rehearsal::Rehearsal(int depth, Game &game) : inner_(new Inner{{game}}) {
  if (depth < 1 || depth > rollback_max_lead) {
    throw std::invalid_argument("rollback: depth has to be from 1 to 120");
  }

  if (!inner().callee.fingerprinted) {
    throw std::invalid_argument("rollback: a Rehearsal needs a FingerprintedGame");
  }

  rollback_Rehearsal_new(depth, &inner().handle);
}

Rehearsal::~Rehearsal() { destroy(inner_, rollback_drop_Rehearsal); }

std::optional<Mismatch> Rehearsal::advance(Inputs inputs) {
  auto &[callee, handle] = inner();
  const Call call(callee);
  const rollback_Inputs plain = {.one = inputs.one, .two = inputs.two};
  const auto mismatch = rollback_Rehearsal_advance(&handle, &plain);
  if (!mismatch.is_some) return std::nullopt;
  return Mismatch{mismatch.value.frame, mismatch.value.first, mismatch.value.replayed};
}

}  // namespace rollback
