// Makes random memory calls on the real kernel, and prints each with its outcome for replay.stet.
#define _GNU_SOURCE
#include <errno.h>
#include <fcntl.h>
#include <setjmp.h>
#include <signal.h>
#include <stdint.h>
#include <stdio.h>
#include <stdlib.h>
#include <string.h>
#include <sys/mman.h>
#include <unistd.h>

enum { PAGE = 4096, PAGES = 16, FILE_PAGES = 10, PLACED_PAGES = 20, STEPS = 500000 };
enum { SEALED_SIZE = 35000 };

typedef volatile union __attribute__((packed)) {
  uint8_t of1;
  uint16_t of2;
  uint32_t of4;
  uint64_t of8;
} Word;

// This is far from where the kernel puts its own mappings, so nothing else fills the gaps.
static char *const base = (char *)0x200000000000;

// The one mapping whose address the kernel chose.
static char *placed;

static int file, sealed_file;
static long file_size;
static sigjmp_buf after_fault;
static siginfo_t fault;

static void on_fault(int number, siginfo_t *info, void *context) {
  fault = *info;
  siglongjmp(after_fault, 1);
}

static long below(long limit) { return random() % limit; }

static long near_page_edge(int pages) { return labs(below(pages + 1) * PAGE - 8 + below(16)); }

// Every protection without PROT_EXEC, since processors differ on whether that allows loads.
static int random_protection(void) {
  if (below(3)) return below(3) ? PROT_READ | PROT_WRITE : PROT_WRITE;
  return below(3) ? PROT_READ : PROT_NONE;
}

// File systems differ on whether a resize zeroes what was stored after the end, so it's done here.
static void zero_tail(void) {
  long used = file_size % PAGE;
  if (used == 0) return;
  char *last = mmap(NULL, PAGE, PROT_WRITE, MAP_SHARED, file, file_size - used);
  if (last == MAP_FAILED) abort();
  memset(last + used, 0, PAGE - used);
  munmap(last, PAGE);
}

static const char *outcome(int failed) {
  if (!failed) return "ok";
  if (errno != ENOMEM && errno != EACCES) abort();
  return errno == ENOMEM ? "not_mapped" : "sealed_file";
}

static void change_mappings(void) {
  int is_whole = below(2);
  long first = is_whole ? below(PAGES / 4) * 4 : below(PAGES);
  long count = is_whole ? 4 : 1 + below(PAGES - first) % 6;
  long address = first * PAGE, size = count * PAGE - below(PAGE);
  int protection = random_protection(), choice = below(7);
  if (choice == 0) {
    if (munmap(base + address, size)) abort();
    printf("unmap %ld %ld = ok\n", address, size);
  } else if (choice < 3) {
    int failed = mprotect(base + address, size, protection);
    printf("protect %ld %ld %d = %s\n", address, size, protection, outcome(failed));
  } else {
    static const char *names[] = {"zeros", "private", "shared"};
    static const int flags[] = {MAP_PRIVATE | MAP_ANONYMOUS, MAP_PRIVATE, MAP_SHARED};
    int kind = below(3), is_sealed = below(3) == 0;
    int source = kind == 0 ? -1 : is_sealed ? sealed_file : file;
    long offset = kind == 0 ? 0 : (below(2) ? first % 4 + 4 * below(2) : below(8)) * PAGE;
    void *mapped = mmap(base + address, size, protection, flags[kind] | MAP_FIXED, source, offset);
    const char *result = outcome(mapped == MAP_FAILED);
    if (is_sealed) printf("sealed ");
    printf("map_%s %ld %ld %d %ld = %s\n", names[kind], address, size, protection, offset, result);
  }
}

// Grows or moves one mapped page, since kernels differ on a range that spans several mappings.
static void remap_page(void) {
  long first = below(PAGES), to = below(3) ? below(PAGES) : first;
  long count = 1 + below(PAGES - to) % 5, size = count * PAGE - below(PAGE);
  char *old = base + first * PAGE;
  if (msync(old, PAGE, MS_ASYNC)) {
    change_mappings();
  } else if (to == first) {
    int failed = mremap(old, PAGE, size, 0) == MAP_FAILED;
    if (failed && errno != ENOMEM) abort();
    printf("grow %ld %ld = %s\n", first * PAGE, size, failed ? "no_room" : "ok");
  } else {
    int flags = MREMAP_MAYMOVE | MREMAP_FIXED;
    int failed = mremap(old, PAGE, size, flags, base + to * PAGE) == MAP_FAILED;
    if (failed && errno != EINVAL) abort();
    printf("move %ld %ld %ld = %s\n", first * PAGE, size, to * PAGE, failed ? "overlapping" : "ok");
  }
}

static void change_file(void) {
  long offset = near_page_edge(FILE_PAGES);
  if (below(4) == 0) {
    zero_tail();
    file_size = offset;
    if (ftruncate(file, file_size)) abort();
    printf("resize_file %ld = ok\n", file_size);
    return;
  }

  uint32_t value = random();
  if (offset + 4 > file_size) {
    zero_tail();
    file_size = offset + 4;
  }

  if (pwrite(file, &value, 4, offset) != 4) abort();
  printf("write_file %ld %u = ok\n", offset, value);
}

// Closes the writable file, whatever mappings it has, and goes on with an empty one.
static void replace_file(void) {
  if (close(file)) abort();
  file = memfd_create("record", 0);
  if (file < 0) abort();
  file_size = 0;
  printf("replace_file = ok\n");
}

// Replaces the placed mapping. It's too large for the package to put it among the fixed ones.
static void place_mapping(void) {
  if (placed && munmap(placed, PLACED_PAGES * PAGE)) abort();
  int protection = random_protection(), is_shared = below(2);
  long size = PLACED_PAGES * PAGE - below(PAGE), offset = below(8) * PAGE;
  placed = mmap(NULL, size, protection, is_shared ? MAP_SHARED : MAP_PRIVATE, file, offset);
  if (placed == MAP_FAILED) abort();
  printf("place_%s %ld %d %ld = ok\n", is_shared ? "shared" : "private", size, protection, offset);
}

static uint64_t load(Word *word, int size) {
  return size == 1 ? word->of1 : size == 2 ? word->of2 : size == 4 ? word->of4 : word->of8;
}

static void store(Word *word, int size, uint64_t value) {
  if (size == 1) word->of1 = value;
  else if (size == 2) word->of2 = value;
  else if (size == 4) word->of4 = value;
  else word->of8 = value;
}

static void print_fault(char *start) {
  const char *cause = fault.si_signo == SIGBUS ? "past_end_of_file"
      : fault.si_code == SEGV_MAPERR ? "unmapped" : "protected";
  printf("%s at %ld\n", cause, (char *)fault.si_addr - start);
}

// It reads in order, so a fault is at the first byte that can't be reached.
static uint32_t checksum(volatile uint8_t *bytes, long size) {
  uint32_t sum = size;
  for (long at = 0; at < size; at++) sum = sum * 31 + bytes[at];
  return sum;
}

static void read_run(void) {
  long address = near_page_edge(PAGES - 3), size = below(3 * PAGE);
  printf("read %ld %ld = ", address, size);
  if (sigsetjmp(after_fault, 1)) print_fault(base);
  else printf("%u\n", checksum((uint8_t *)base + address, size));
}

static void read_file(void) {
  uint8_t buffer[3 * PAGE];
  long offset = near_page_edge(FILE_PAGES), size = below(sizeof buffer);
  long count = pread(file, buffer, size, offset);
  if (count < 0) abort();
  printf("read_file %ld %ld = %u\n", offset, size, checksum(buffer, count));
}

// A file that's only open for reading stands in for a sealed one, since kernels differ on how a
// file with real seals may be mapped.
static int open_sealed_file(void) {
  FILE *contents = fopen("tmp/sealed", "w");
  if (!contents) abort();
  for (int at = 0; at < SEALED_SIZE; at++) fputc(at % 251, contents);
  if (fclose(contents)) abort();
  return open("tmp/sealed", O_RDONLY);
}

// Addresses are printed as distances from `base`, or from the start of the placed mapping.
static void access_word(void) {
  int is_placed = placed && below(4) == 0, size = 1 << below(4);
  char *start = is_placed ? placed : base;
  long address = near_page_edge(is_placed ? FILE_PAGES / 2 : PAGES);
  if (is_placed) printf("placed ");
  if (sigsetjmp(after_fault, 1)) {
    print_fault(start);
  } else if (below(3)) {
    printf("load %d %ld = ", size, address);
    printf("%lu\n", load((Word *)(start + address), size));
  } else {
    long value = random() << 32 | random() << 1;
    printf("store %d %ld %ld = ", size, address, value);
    store((Word *)(start + address), size, value);
    printf("ok\n");
  }
}

int main(void) {
  struct sigaction action = {.sa_sigaction = on_fault, .sa_flags = SA_SIGINFO};
  sigaction(SIGSEGV, &action, NULL);
  sigaction(SIGBUS, &action, NULL);
  file = memfd_create("record", 0);
  sealed_file = open_sealed_file();
  if (file < 0 || sealed_file < 0) abort();
  for (int step = 0; step < STEPS; step++) {
    int choice = below(29);
    if (step % 1000 == 999) replace_file();
    else if (choice < 3) change_mappings();
    else if (choice == 3) change_file();
    else if (choice == 4) place_mapping();
    else if (choice == 5) read_run();
    else if (choice == 6) read_file();
    else if (choice == 7) remap_page();
    else access_word();
  }
}
