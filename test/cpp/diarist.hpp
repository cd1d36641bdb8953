// A duel's engine that notes down every call that it gets.
#pragma once

#include <utility>

#include "duel.hpp"
#include "spy.hpp"

// A call, and the state that it left the duel in.
struct Entry {
  Call::Kind kind;
  std::int64_t frame;
  rollback::Buttons one, two;
  bool is_replay;
  std::size_t snapshot_size;
  duel::State state;

  bool operator==(const Entry &) const = default;
};

template <class Engine = duel::Engine>
class Diarist : public Spy<Engine> {
 public:
  Diarist() {
    this->on_call = [this](const Call &call) {
      diary_.push_back({call.kind, call.frame, call.inputs.one, call.inputs.two, call.is_replay,
                        call.snapshot.size(), this->state});
    };
  }

  Diarist(const Diarist &) = delete;

  // Returns the calls since this was last asked.
  std::vector<Entry> take_diary() { return std::exchange(diary_, {}); }

 private:
  std::vector<Entry> diary_;
};
