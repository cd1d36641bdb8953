#include "rollback.hpp"

#include <cstdio>
#include <cstdlib>
#include <memory>
#include <stdexcept>
#include <utility>

namespace {

// The library calls back through plain functions, which find their game here.
struct Callee {
  rollback::Game *game;
  std::vector<std::uint8_t> *snapshot;
};

thread_local Callee callee;

}  // namespace

rollback_U8List rollback_Engine_save() {
  std::vector<std::uint8_t> &snapshot = *callee.snapshot;
  snapshot.clear();
  callee.game->save(snapshot);
  return {snapshot.data(), snapshot.size(), 0};  // With a capacity of 0, the library copies it.
}

void rollback_Engine_restore(rollback_Bytes snapshot) {
  callee.game->restore({snapshot.data, snapshot.size});
}

void rollback_Engine_step(std::int64_t frame, const rollback_Inputs *inputs, bool is_replay) {
  callee.game->step(frame, *inputs, is_replay);
}

namespace rollback {

// Sends the library's callbacks to one session's game, for as long as it lives.
class Session::Call {
 public:
  explicit Call(Session &session) : session_(session) {
    session.refuse_reentry();
    session.is_in_call_ = true;
    outer_ = std::exchange(callee, {&session.game_, &session.snapshot_});
  }

  ~Call() {
    callee = outer_;
    session_.is_in_call_ = false;
  }

 private:
  Session &session_;
  Callee outer_;
};

// In the middle of a call the handle is half edited, so using it could corrupt the fight.
void Session::refuse_reentry() const {
  if (!is_in_call_) return;
  std::fputs("rollback: a Game called the Session that was calling it\n", stderr);
  std::abort();
}

Session::Session(Config config, Game &game) : game_(game) {
  if (config.max_rollback < 1 || config.max_rollback > rollback_max_lead) {
    throw std::invalid_argument("rollback: max_rollback has to be from 1 to 120");
  }

  const rollback_Config plain = {.match_id = config.match_id,
                                 .player = static_cast<rollback_Player>(config.player),
                                 .max_rollback = config.max_rollback};
  rollback_Session_new(&plain, &handle_);
}

Session::~Session() {
  refuse_reentry();
  rollback_drop_Session(&handle_);
}

std::optional<BadPacket> Session::receive(std::span<const std::uint8_t> packet) {
  refuse_reentry();
  const auto result = rollback_Session_receive(&handle_, {packet.data(), packet.size()});
  if (result.kind == rollback_NothingOrBadPacket_ok) return std::nullopt;
  return static_cast<BadPacket>(result.failed);
}

Progress Session::advance(Buttons buttons) {
  const Call call(*this);
  return static_cast<Progress>(rollback_Session_advance(&handle_, buttons));
}

std::int64_t Session::settle() {
  const Call call(*this);
  return rollback_Session_settle(&handle_);
}

std::vector<std::uint8_t> Session::packet() const {
  refuse_reentry();
  rollback_U8List bytes = rollback_Session_packet(&handle_);
  const std::unique_ptr<rollback_U8List, void (*)(rollback_U8List *)> owner(&bytes,
                                                                            rollback_drop_U8List);
  return {bytes.data, bytes.data + bytes.size};
}

std::int64_t Session::frame() const {
  refuse_reentry();
  return rollback_Session_frame(&handle_);
}

std::int64_t Session::confirmed_frames() const {
  refuse_reentry();
  return rollback_Session_confirmed_frames(&handle_);
}

std::int64_t Session::delivered_frames() const {
  refuse_reentry();
  return rollback_Session_delivered_frames(&handle_);
}

}  // namespace rollback
