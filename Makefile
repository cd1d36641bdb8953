# Builds the C++ programs into dist/. The library has to be in dist/c first, as README.md says.
CFLAGS = -O2
CXXFLAGS = -O2 -g -Wall -Wextra

PROGRAMS = dist/demo dist/session_test dist/drift_test dist/duel_test dist/limits_test \
  dist/rehearsal_test dist/pace_test dist/destroy_test
HEADERS = $(wildcard hosts/cpp/*.hpp) dist/c/rollback.h
LIBRARY = dist/rollback.o dist/rollback_rt.o dist/c/librollback.a

all: $(PROGRAMS)

$(PROGRAMS): dist/%: dist/%.o $(LIBRARY)
	$(CXX) $(CXXFLAGS) $^ -pthread -o $@

dist/%.o: hosts/cpp/%.cpp $(HEADERS)
	$(CXX) -std=c++20 $(CXXFLAGS) -isystem dist/c -c $< -o $@

dist/rollback_rt.o: dist/c/rollback_rt.c dist/c/rollback.h
	$(CC) $(CFLAGS) -c $< -o $@
