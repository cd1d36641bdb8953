// How the tests see a bad setting being refused.
#pragma once

#include <stdexcept>
#include <string>

// The words of the std::invalid_argument that making a T throws. They're empty if it throws nothing.
template <class T>
std::string thrown_by_making(auto &&...arguments) {
  try {
    T made(arguments...);
    return "";
  } catch (const std::invalid_argument &error) {
    return error.what();
  }
}
