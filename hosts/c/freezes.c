// Checks that work on very large inventories doesn't freeze the game. Each job has five seconds.
#include <signal.h>
#include <stdio.h>
#include <stdlib.h>
#include <string.h>
#include <sys/time.h>
#include <time.h>
#include <unistd.h>
#include "backpack.h"

#define SHAPE(drawing) {drawing, sizeof drawing - 1, 0}

enum { HERB, KIND_COUNT };
enum { PLANT = 1, STACKS = 100000, SECONDS = 5 };

static backpack_Kind kinds[KIND_COUNT] = {
  [HERB] = {.shape = SHAPE("#"), .weight = 1, .max_stack = 10, .tags = PLANT},
};

static char title[200];
static clock_t started;

static void expect(bool is_true, const char *what) {
  if (is_true) return;
  fprintf(stderr, "FAILED: %s: %s\n", title, what);
  exit(1);
}

static void give_up(int signal) {
  (void)signal;
  const char *parts[] = {"FAILED: ", title, ": it takes over five seconds\n"};
  for (size_t at = 0; at < 3 && write(STDERR_FILENO, parts[at], strlen(parts[at])) >= 0; at++) {}
  _exit(1);
}

// The limit is on the processor's time, so other work on the machine doesn't count.
static void start(const char *job, const char *subject) {
  snprintf(title, sizeof title, "%s %s", job, subject);
  signal(SIGPROF, give_up);
  setitimer(ITIMER_PROF, &(struct itimerval){.it_value = {.tv_sec = SECONDS}}, NULL);
  started = clock();
}

static void stop(void) {
  setitimer(ITIMER_PROF, &(struct itimerval){0}, NULL);
  printf("%9.2f ms  %s\n", 1000.0 * (double)(clock() - started) / CLOCKS_PER_SEC, title);
  fflush(stdout);
}

static void expect_done(backpack_MoveListOrRefusal result) {
  expect(result.kind == backpack_MoveListOrRefusal_ok, "an action that should succeed does");
  backpack_drop_MoveList(&result.ok);
}

static backpack_Inventory empty(uint16_t width, uint16_t height) {
  backpack_Bag bag = {.width = width, .height = height, .weight_limit = 2000000};
  backpack_InventoryOrBadKind made = backpack_Inventory_new((backpack_KindSlice){kinds, KIND_COUNT}, &bag);
  expect(made.kind == backpack_InventoryOrBadKind_ok, "the kinds are valid");
  return made.ok;
}

static backpack_Inventory with(backpack_Inventory inventory, int64_t kind, int64_t count) {
  expect_done(backpack_Inventory_pick_up(&inventory, kind, count));
  return inventory;
}

static void expect_items(const backpack_Inventory *inventory, backpack_ItemList wanted) {
  backpack_ItemList items = backpack_Inventory_items(inventory);
  expect(items.size == wanted.size, "it has the right number of items");
  for (size_t at = 0; at < items.size; at++) {
    backpack_Item a = items.data[at], b = wanted.data[at];
    expect(a.id == b.id && a.kind == b.kind && a.count == b.count && a.spot.bag == b.spot.bag &&
           a.spot.x == b.spot.x && a.spot.y == b.spot.y && a.spot.turn == b.spot.turn,
           "it has the right items");
  }

  backpack_drop_ItemList(&items);
}

static backpack_Inventory loose_stacks(void) { return with(empty(400, 400), HERB, 10 * STACKS); }

// Places each item of an inventory in a new one, oldest first, as a game does to load a save.
static void load(const char *name, backpack_Inventory saved) {
  backpack_ItemList items = backpack_Inventory_items(&saved);
  backpack_Inventory loaded = empty(400, 400);
  start("load", name);
  for (size_t at = 0; at < items.size; at++) {
    backpack_Item item = items.data[at];
    expect_done(backpack_Inventory_place(&loaded, item.kind, item.count, &item.spot));
  }

  stop();
  expect_items(&loaded, items);
  backpack_drop_ItemList(&items);
  backpack_drop_Inventory(&loaded);
  backpack_drop_Inventory(&saved);
}

int main(void) {
  load("loose stacks", loose_stacks());
}
