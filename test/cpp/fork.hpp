// Runs part of a test in a copy of this process, which may exit or abort without harm to this one.
#pragma once

#include <sys/wait.h>
#include <unistd.h>

#include <csignal>
#include <functional>
#include <string>

#include "check.hpp"

// How a process ended, and what reached the file that it had for its errors.
struct Ending {
  int status;
  std::string written;

  bool is_clean(const std::string &expected = "") const { return status == 0 && written == expected; }

  bool is_abort(const std::string &reason) const {
    return WIFSIGNALED(status) && WTERMSIG(status) == SIGABRT && written.find(reason) != written.npos;
  }
};

inline Ending run_in_a_fork(const std::function<void()> &program) {
  std::FILE *const file = std::tmpfile();
  const pid_t child = fork();
  if (child == 0) {
    dup2(fileno(file), STDERR_FILENO);
    program();
    std::exit(0);
  }

  Ending ending = {};
  CHECK(waitpid(child, &ending.status, 0) == child);
  std::rewind(file);
  for (int byte; (byte = std::fgetc(file)) != EOF;) ending.written += byte;
  std::fclose(file);
  return ending;
}
