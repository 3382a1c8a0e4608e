// Checks that work on very large inventories doesn't freeze the game. Each job has five seconds.
#include <signal.h>
#include <stdio.h>
#include <stdlib.h>
#include <string.h>
#include <sys/time.h>
#include <time.h>
#include <unistd.h>
#include "backpack.h"

#define SHAPE(drawing) {drawing, sizeof drawing - 1, 0}
#define BAG(columns, rows, limit, tags) {true, {.width = columns, .height = rows, .weight_limit = limit, .only_tags = tags}}

// The last thousand kinds are all like a herb, and `main` fills them in.
enum { HERB, HOOK, BOX, POUCH, BASKET, SACK, TRUNK, FIRST_SEED, SEEDS = 1000, KIND_COUNT = FIRST_SEED + SEEDS };
enum { PLANT = 1, STACKS = 100000, SIDE = 400, SECONDS = 5 };

static backpack_Kind kinds[KIND_COUNT] = {
  [HERB] = {.shape = SHAPE("#"), .weight = 1, .max_stack = 10, .tags = PLANT},
  [HOOK] = {.shape = SHAPE("##/#."), .weight = 1, .max_stack = 1},
  [BOX] = {.shape = SHAPE("#"), .weight = 1, .max_stack = 1, .bag = BAG(200, 100, 4000000, PLANT)},
  [POUCH] = {.shape = SHAPE("#"), .weight = 1, .max_stack = 1, .bag = BAG(2, 2, 100, PLANT)},
  [BASKET] = {.shape = SHAPE("#"), .weight = 1, .max_stack = 1, .bag = BAG(2, 2, 9, 0)},
  [SACK] = {.shape = SHAPE("#"), .weight = 1, .max_stack = 1, .bag = BAG(3, 3, 4000000, 0)},
  [TRUNK] = {.shape = SHAPE("#"), .weight = 1, .max_stack = 1, .bag = BAG(SIDE, SIDE, 4000000, 0)},
};

// One way to lay out any number of items.
typedef struct {
  const char *name;
  // The stacks take turns among `kinds` kinds, and are `step` squares apart.
  int64_t first_kind, kinds, count, step;
  // Unless this is 0, they're in bags that each hold this many. Each bag may be inside the last.
  int64_t per_bag, bag_kind, depth;
} Layout;

static const Layout layouts[] = {
  {"full stacks", HERB, 1, 10, 1, 0, 0, 0},
  {"single herbs", HERB, 1, 1, 1, 0, 0, 0},
  {"a thousand kinds", FIRST_SEED, SEEDS, 7, 1, 0, 0, 0},
  {"hooks with gaps", HOOK, 1, 1, 2, 0, 0, 0},
  {"a few full boxes", HERB, 1, 10, 1, 20000, BOX, 1},
  {"many full pouches", HERB, 1, 10, 1, 4, POUCH, 1},
  {"many baskets at their limit", HERB, 1, 9, 1, 1, BASKET, 1},
  {"sacks nested 100 deep", HERB, 1, 10, 1, 3, SACK, 100},
};

enum { LAYOUT_COUNT = sizeof layouts / sizeof layouts[0] };

static char title[200];
static clock_t started;

static void expect(bool is_true, const char *what) {
  if (is_true) return;
  fprintf(stderr, "FAILED: %s: %s\n", title, what);
  exit(1);
}

static void give_up(int signal) {
  (void)signal;
  const char *parts[] = {"FAILED: ", title, ": it takes over five seconds\n"};
  for (size_t at = 0; at < 3 && write(STDERR_FILENO, parts[at], strlen(parts[at])) >= 0; at++) {}
  _exit(1);
}

// The limit is on the processor's time, so other work on the machine doesn't count.
static void start_timer(void) {
  signal(SIGPROF, give_up);
  setitimer(ITIMER_PROF, &(struct itimerval){.it_value = {.tv_sec = SECONDS}}, NULL);
  started = clock();
}

static double stop_timer(void) {
  setitimer(ITIMER_PROF, &(struct itimerval){0}, NULL);
  return 1000.0 * (double)(clock() - started) / CLOCKS_PER_SEC;
}

static void start(const char *job, const char *subject) {
  snprintf(title, sizeof title, "%s %s", job, subject);
  start_timer();
}

static void stop(void) {
  printf("%9.2f ms  %s\n", stop_timer(), title);
  fflush(stdout);
}

static void expect_done(backpack_MoveListOrRefusal result) {
  expect(result.kind == backpack_MoveListOrRefusal_ok, "an action that should succeed does");
  backpack_drop_MoveList(&result.ok);
}

static backpack_Inventory empty(uint16_t width, uint16_t height) {
  backpack_Bag bag = {.width = width, .height = height, .weight_limit = 2000000};
  backpack_InventoryOrBadKind made = backpack_Inventory_new((backpack_KindSlice){kinds, KIND_COUNT}, &bag);
  expect(made.kind == backpack_InventoryOrBadKind_ok, "the kinds are valid");
  return made.ok;
}

static backpack_Inventory with(backpack_Inventory inventory, int64_t kind, int64_t count) {
  expect_done(backpack_Inventory_pick_up(&inventory, kind, count));
  return inventory;
}

static void expect_items(const backpack_Inventory *inventory, backpack_ItemList wanted) {
  backpack_ItemList items = backpack_Inventory_items(inventory);
  expect(items.size == wanted.size, "it has the right number of items");
  for (size_t at = 0; at < items.size; at++) {
    backpack_Item a = items.data[at], b = wanted.data[at];
    expect(a.id == b.id && a.kind == b.kind && a.count == b.count && a.spot.bag == b.spot.bag &&
           a.spot.x == b.spot.x && a.spot.y == b.spot.y && a.spot.turn == b.spot.turn,
           "it has the right items");
  }

  backpack_drop_ItemList(&items);
}

// Places each item of an inventory in a new one, oldest first, as a game does to load a save.
static void load(const char *name, backpack_Inventory saved) {
  backpack_ItemList items = backpack_Inventory_items(&saved);
  backpack_Inventory loaded = empty(400, 400);
  start("load", name);
  for (size_t at = 0; at < items.size; at++) {
    backpack_Item item = items.data[at];
    expect_done(backpack_Inventory_place(&loaded, item.kind, item.count, &item.spot));
  }

  stop();
  expect_items(&loaded, items);
  backpack_drop_ItemList(&items);
  backpack_drop_Inventory(&loaded);
  backpack_drop_Inventory(&saved);
}

// Places an item at the nth position of a bag in reading order, and returns its id. A game that
// loads a damaged save may be refused as often, so this tries the same spot again.
static int64_t put(backpack_Inventory *inventory, int64_t kind, int64_t count, int64_t bag, int64_t width,
                   int64_t step, int64_t nth) {
  backpack_Spot spot = {.bag = bag, .x = nth % width * step, .y = nth / width * step};
  backpack_MoveListOrRefusal result = backpack_Inventory_place(inventory, kind, count, &spot);
  expect_done(result);
  result = backpack_Inventory_place(inventory, kind, count, &spot);
  expect(result.kind == backpack_MoveListOrRefusal_failed, "a spot can't be taken twice");
  return backpack_Inventory_item_at(inventory, bag, spot.x, spot.y).value;
}

// Places about `size` items, one at a time.
static backpack_Inventory laid_out(Layout layout, int64_t size) {
  backpack_Inventory inventory = empty(SIDE * layout.step, SIDE * layout.step);
  int64_t bag = backpack_root, bags = 0, width = SIDE, nth = 0;
  for (int64_t stacks = 0; stacks + bags < size; stacks++) {
    if (layout.per_bag > 0 && stacks % layout.per_bag == 0) {
      bag = bags % layout.depth == 0 ? put(&inventory, layout.bag_kind, 1, backpack_root, SIDE, 1, bags / layout.depth)
                                     : put(&inventory, layout.bag_kind, 1, bag, width, 1, nth);
      bags++;
      width = kinds[layout.bag_kind].bag.value.width;
      nth = 0;
    }

    put(&inventory, layout.first_kind + stacks % layout.kinds, layout.count, bag, width, layout.step, nth++);
  }

  return inventory;
}

static void load_every_layout(void) {
  for (size_t at = 0; at < LAYOUT_COUNT; at++) {
    start("load", layouts[at].name);
    backpack_Inventory inventory = laid_out(layouts[at], STACKS);
    stop();
    backpack_drop_Inventory(&inventory);
  }
}

static backpack_Inventory large_chest(void) { return with(empty(400, 400), HERB, 200000); }

// Expects each of the chest's 20,000 stacks to arrive whole, in the backpack from `first_spot` on.
static void loot(const char *name, backpack_Inventory player, int64_t first_id, backpack_Spot first_spot) {
  backpack_Inventory chest = large_chest();
  start("loot for a player with", name);
  backpack_ReceiptOrRefusal result = backpack_Inventory_send_all(&chest, &player, backpack_root);
  stop();
  expect(result.kind == backpack_ReceiptOrRefusal_ok && result.ok.handovers.size == 20000, "all are sent");
  for (int64_t at = 0; at < 20000; at++) {
    backpack_Handover handover = result.ok.handovers.data[at];
    expect(handover.giver_id == 1 + at && handover.receiver_id == first_id + at && handover.count == 10,
           "they arrive in order");
    int64_t square = first_spot.y * 400 + first_spot.x + at;
    expect(backpack_Inventory_item_at(&player, backpack_root, square % 400, square / 400).value == first_id + at,
           "each takes the first free square");
  }

  backpack_drop_Receipt(&result.ok);
  backpack_drop_Inventory(&chest);
  backpack_drop_Inventory(&player);
}

static void loot_with_no_room(void) {
  backpack_Inventory chest = large_chest(), player = with(empty(400, 250), HERB, 10 * STACKS);
  backpack_ItemList in_chest = backpack_Inventory_items(&chest), carried = backpack_Inventory_items(&player);
  start("loot for a player with", "no room");
  backpack_ReceiptOrRefusal result = backpack_Inventory_send_all(&chest, &player, backpack_root);
  stop();
  expect(result.kind == backpack_ReceiptOrRefusal_failed && result.failed.kind == backpack_Refusal_no_room,
         "it's refused as no_room");
  expect_items(&chest, in_chest);
  expect_items(&player, carried);
  backpack_drop_ItemList(&in_chest);
  backpack_drop_ItemList(&carried);
  backpack_drop_Inventory(&chest);
  backpack_drop_Inventory(&player);
}

typedef enum { PLENTY, NO_SQUARES, NO_WEIGHT } Spare;

// Gives the backpack room for any loot, or none beyond its last row and column, or no weight to spare.
static void leave(backpack_Inventory *inventory, Layout layout, Spare spare) {
  backpack_Bag bag = {.width = SIDE * layout.step, .height = 2 * SIDE * layout.step, .weight_limit = 2000000};
  if (spare == NO_WEIGHT) bag.weight_limit = backpack_Inventory_load(inventory, backpack_root).value;
  if (spare == NO_SQUARES) {
    bag.width = bag.height = 0;
    while (backpack_Inventory_item_at(inventory, backpack_root, bag.width, 0).is_some) bag.width += layout.step;
    while (backpack_Inventory_item_at(inventory, backpack_root, 0, bag.height).is_some) bag.height += layout.step;
  }

  expect_done(backpack_Inventory_set_backpack(inventory, &bag));
}

// Returns the time that it took to send 20,000 items of one layout to 100,000 of another.
static double loot_layout(Layout found, Layout carried, Spare spare) {
  const char *spares[] = {[PLENTY] = "plenty", [NO_SQUARES] = "no squares", [NO_WEIGHT] = "no weight"};
  backpack_Inventory chest = laid_out(found, STACKS / 5), player = laid_out(carried, STACKS);
  leave(&player, carried, spare);

  snprintf(title, sizeof title, "loot %s for a player with %s, and %s to spare", found.name, carried.name, spares[spare]);
  start_timer();
  backpack_ReceiptOrRefusal result = backpack_Inventory_send_all(&chest, &player, backpack_root);
  double milliseconds = stop_timer();

  bool is_sent = result.kind == backpack_ReceiptOrRefusal_ok;
  if (spare == PLENTY) expect(is_sent && backpack_Inventory_load(&chest, backpack_root).value == 0, "all are sent");
  if (spare == NO_WEIGHT) expect(!is_sent, "none are sent");
  if (is_sent) backpack_drop_Receipt(&result.ok);
  backpack_drop_Inventory(&chest);
  backpack_drop_Inventory(&player);
  return milliseconds;
}

static void loot_every_layout(void) {
  for (size_t carried = 0; carried < LAYOUT_COUNT; carried++) {
    double slowest = 0;
    for (size_t found = 0; found < LAYOUT_COUNT; found++) {
      for (Spare spare = PLENTY; spare <= NO_WEIGHT; spare++) {
        double milliseconds = loot_layout(layouts[found], layouts[carried], spare);
        if (milliseconds > slowest) slowest = milliseconds;
      }
    }

    printf("%9.2f ms  the slowest loot for a player with %s\n", slowest, layouts[carried].name);
  }
}

static void craft_among_full_bags(void) {
  backpack_Inventory player = with(with(empty(400, 400), POUCH, 40000), HERB, 40 * 40000);
  backpack_Amount pouch = {.kind = POUCH, .count = 1};
  backpack_Recipe recipe = {.ingredients = {&pouch, 1, 0}, .product = {.kind = HERB, .count = 1}};
  start("refuse a craft among", "many full pouches");
  backpack_RefusalOrNone refusal = backpack_Inventory_check_craft(&player, &recipe);
  stop();
  expect(refusal.is_some && refusal.value.kind == backpack_Refusal_missing, "a pouch is missing");
  backpack_drop_Inventory(&player);
}

static void loot_many_bags(void) {
  backpack_Inventory chest = with(empty(400, 400), POUCH, STACKS), player = empty(400, 400);
  start("loot", "100,000 empty pouches");
  backpack_ReceiptOrRefusal result = backpack_Inventory_send_all(&chest, &player, backpack_root);
  stop();
  expect(result.kind == backpack_ReceiptOrRefusal_ok && result.ok.handovers.size == STACKS, "all are sent");
  backpack_drop_Receipt(&result.ok);
  backpack_drop_Inventory(&chest);
  backpack_drop_Inventory(&player);
}

// Sends all of a layout away, and then crafts with it: first with too few of its stacks to empty the
// bags, and then with everything.
static void use_up_layout(Layout layout) {
  backpack_Inventory chest = laid_out(layout, STACKS), player = empty(2 * SIDE, 2 * SIDE);
  start("send away", layout.name);
  backpack_ReceiptOrRefusal result = backpack_Inventory_send_all(&chest, &player, backpack_root);
  stop();
  expect(result.kind == backpack_ReceiptOrRefusal_ok, "they're sent");
  expect_items(&chest, (backpack_ItemList){0});
  backpack_drop_Receipt(&result.ok);

  static backpack_Amount owned[KIND_COUNT];
  size_t size = 0;
  for (int64_t kind = 0; kind < KIND_COUNT; kind++) {
    int64_t count = backpack_Inventory_count_of(&player, kind);
    if (count > 0) owned[size++] = (backpack_Amount){.kind = kind, .count = count};
  }

  backpack_Recipe recipe = {.ingredients = {owned, size, 0}, .product = {.kind = HERB, .count = 1}};
  start("craft with", layout.name);
  owned[0].count--;
  backpack_RefusalOrNone refusal = backpack_Inventory_check_craft(&player, &recipe);
  owned[0].count++;
  expect_done(backpack_Inventory_craft(&player, &recipe));
  stop();
  expect(refusal.is_some == (layout.per_bag > 0), "a bag can't pay while a herb is left in it");
  expect(backpack_Inventory_load(&player, backpack_root).value == 1, "only the product is left");
  backpack_drop_Inventory(&chest);
  backpack_drop_Inventory(&player);
}

// Packs 100,000 items in bags inside one trunk, and hands that over in both ways.
static void hand_over_many_bags(void) {
  backpack_Inventory chest = with(empty(1, 1), TRUNK, 1), player = empty(1, 1);
  chest = with(with(chest, POUCH, STACKS / 5), HERB, 8 * STACKS);
  start("transfer and send back", "a trunk of full pouches");
  backpack_ReceiptOrRefusal there = backpack_Inventory_transfer(&chest, &player, 1, 1, &(backpack_Spot){0});
  backpack_ReceiptOrRefusal back = backpack_Inventory_send(&player, &chest, 1);
  stop();
  expect(there.kind == backpack_ReceiptOrRefusal_ok && there.ok.handovers.size == STACKS + 1, "all go");
  expect(back.kind == backpack_ReceiptOrRefusal_ok && back.ok.handovers.size == STACKS + 1, "all return");
  backpack_drop_Receipt(&there.ok);
  backpack_drop_Receipt(&back.ok);
  backpack_drop_Inventory(&chest);
  backpack_drop_Inventory(&player);
}

int main(void) {
  for (size_t kind = FIRST_SEED; kind < KIND_COUNT; kind++) kinds[kind] = kinds[HERB];

  load_every_layout();
  load("what was picked up", with(empty(400, 400), HERB, 10 * STACKS));

  for (size_t at = 0; at < LAYOUT_COUNT; at++) use_up_layout(layouts[at]);
  loot_every_layout();
  loot("five full boxes", with(with(empty(400, 400), BOX, 5), HERB, 10 * STACKS), STACKS + 6, (backpack_Spot){.x = 5});
  loot("loose stacks", with(empty(400, 400), HERB, 10 * STACKS), STACKS + 1, (backpack_Spot){.y = 250});
  loot_with_no_room();
  loot_many_bags();
  hand_over_many_bags();
  craft_among_full_bags();
}
