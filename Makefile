# Builds the C++ programs into dist/, and with `make check` runs the tests among them. The library has
# to be in dist/c first, as README.md says.
CFLAGS = -O2
CXXFLAGS = -O2 -g -Wall -Wextra

# readme_test needs README.md's example, so test/hosts.sh builds that one.
TESTS = $(filter-out readme_test, $(basename $(notdir $(wildcard test/cpp/*_test.cpp))))
PROGRAMS = $(addprefix dist/, demo $(TESTS))
RUNS = $(addprefix run_, $(TESTS))
HEADERS = $(wildcard hosts/cpp/*.hpp demo/*.hpp test/cpp/*.hpp) dist/c/rollback.h
LIBRARY = dist/rollback.o dist/rollback_rt.o dist/c/librollback.a

vpath %.cpp hosts/cpp demo test/cpp

.PHONY: all check $(RUNS)

all: $(PROGRAMS)

check: $(RUNS)

$(RUNS): run_%: dist/%
	$<

$(PROGRAMS): dist/%: dist/%.o $(LIBRARY)
	$(CXX) $(CXXFLAGS) $^ -pthread -o $@

dist/%.o: %.cpp $(HEADERS)
	$(CXX) -std=c++20 $(CXXFLAGS) -Ihosts/cpp -Idemo -isystem dist/c -c $< -o $@

dist/rollback_rt.o: dist/c/rollback_rt.c dist/c/rollback.h
	$(CC) $(CFLAGS) -c $< -o $@
