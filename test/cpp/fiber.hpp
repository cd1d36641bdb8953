// A fiber for tests, like those of an engine's job system: a job that can stop partway, and be
// resumed later on any thread.
#pragma once

#include <ucontext.h>

#include <functional>
#include <utility>
#include <vector>

class Fiber {
 public:
  explicit Fiber(std::function<void()> job) : job_(std::move(job)) {
    getcontext(&inside_);
    inside_.uc_stack.ss_sp = stack_.data();
    inside_.uc_stack.ss_size = stack_.size();
    makecontext(&inside_, start, 0);
  }

  Fiber(const Fiber &) = delete;

  bool is_done() const { return is_done_; }

  // Runs the job until it yields or ends.
  void resume() {
    resumed = this;
    swapcontext(&outside_, &inside_);
  }

  // The job calls this to go back to whoever resumed it.
  void yield() { swapcontext(&inside_, &outside_); }

 private:
  // makecontext can't pass a pointer, so a job that's starting finds itself here.
  static inline Fiber *resumed;

  static void start() {
    Fiber &self = *resumed;
    self.job_();
    self.is_done_ = true;
    self.yield();
  }

  std::function<void()> job_;
  std::vector<char> stack_ = std::vector<char>(256 << 10);
  ucontext_t inside_, outside_;
  bool is_done_ = false;
};
