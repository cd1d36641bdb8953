// An engine for tests. Its state is one number, which is also its snapshot and its fingerprint.
#pragma once

#include <cstring>
#include <map>

#include "rollback.hpp"

// With rollback::Game as its base, it offers no fingerprints.
template <class Base>
struct BasicCounter : Base {
  std::uint32_t count = 0;
  std::map<std::int64_t, int> slips;  // What it adds by mistake whenever it steps these frames.

  void save(std::vector<std::uint8_t> &snapshot) noexcept override {
    snapshot.resize(sizeof count);
    std::memcpy(snapshot.data(), &count, sizeof count);
  }

  void restore(std::span<const std::uint8_t> snapshot) noexcept override {
    std::memcpy(&count, snapshot.data(), sizeof count);
  }

  void step(std::int64_t frame, rollback::Inputs inputs, bool) noexcept override {
    count += inputs.one + inputs.two;
    if (slips.contains(frame)) count += slips.at(frame);
  }

  rollback::Fingerprint fingerprint() noexcept { return count; }
};

using Counter = BasicCounter<rollback::FingerprintedGame>;
using PlainCounter = BasicCounter<rollback::Game>;
