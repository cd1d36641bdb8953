// A simulated link, which delays, drops, repeats, reorders and damages packets.
#pragma once

#include <algorithm>
#include <cstdint>
#include <functional>
#include <map>
#include <optional>
#include <random>
#include <set>
#include <vector>

namespace sim {

using Packet = std::vector<std::uint8_t>;

// How much longer than usual the packet that's made on a tick takes, or nothing if it's lost.
using HoldUp = std::function<std::optional<int>(int made)>;

// Times are in ticks, of which a game has 60 a second.
struct Conditions {
  int lag = 0;     // How long a packet takes.
  int jitter = 0;  // Each packet takes up to this much longer, which reorders them.
  int percent_lost = 0;
  int percent_repeated = 0;
  int outage_from = 0, outage_until = 0;  // Everything that's sent in this time is lost.
  int percent_damaged = 0;                // These have one to three bytes changed.
  HoldUp hold_up = [](int) { return 0; };
};

// One direction of the link.
class Link {
 public:
  Link(Conditions conditions, unsigned seed) : conditions_(conditions), random_(seed) {}

  void send(int now, const Packet &packet) {
    longest_sent = std::max(longest_sent, packet.size());
    const std::optional<int> held_for = conditions_.hold_up(now);
    const bool is_down = conditions_.outage_from <= now && now < conditions_.outage_until;
    if (!held_for || is_down || below(100) < conditions_.percent_lost) return;
    for (int copies = below(100) < conditions_.percent_repeated ? 2 : 1; copies > 0; copies--) {
      const int due = now + conditions_.lag + *held_for + below(conditions_.jitter + 1);
      const bool is_damaged =
          conditions_.percent_damaged > 0 && below(100) < conditions_.percent_damaged;
      in_flight_.emplace(due, Parcel{is_damaged ? damage(packet) : packet, is_damaged});
    }
  }

  std::optional<Packet> arrival(int now) {
    if (in_flight_.empty() || in_flight_.begin()->first > now) return std::nullopt;
    Parcel parcel = std::move(in_flight_.extract(in_flight_.begin()).mapped());
    if (parcel.is_damaged) damaged_arrivals.push_back(parcel.packet);
    return std::move(parcel.packet);
  }

  std::vector<Packet> damaged_arrivals;
  std::size_t longest_sent = 0;

 private:
  struct Parcel {
    Packet packet;
    bool is_damaged;
  };

  int below(int limit) { return random_() % limit; }

  // This has its own generator, so that a packet's size has no say in what becomes of later ones.
  Packet damage(Packet packet) {
    std::minstd_rand random(random_());
    std::set<int> places;  // No place twice, or one change could undo another.
    for (int count = 1 + random() % 3; count > 0; count--) places.insert(random() % packet.size());
    for (const int at : places) packet[at] ^= 1 + random() % 255;
    return packet;
  }

  Conditions conditions_;
  std::mt19937 random_;
  std::multimap<int, Parcel> in_flight_;  // By time of arrival.
};

}  // namespace sim
