// Checks that inventories far larger than a game's don't freeze it, and prints how long each job took.
#include "backpack.h"
#include "timer.h"

#define SHAPE(drawing) {drawing, sizeof drawing - 1, 0}
#define BAG(...) {true, {__VA_ARGS__}}
#define AT(bag_id, column, row) (&(backpack_Spot){.bag = bag_id, .x = column, .y = row})

// Runs an action as a job of its own, and expects it to make a number of moves.
#define TIME(name, moves, action) \
  do { \
    start("%s", name); \
    expect_moves(action, moves); \
    report(stop()); \
  } while (0)

// The last thousand kinds are all like a herb, and `main` fills them in.
enum { HERB, GEM, HOOK, RUG, BOX, POUCH, BASKET, SLEEVE, SACK, TRUNK, FIRST_SEED };
enum { SEEDS = 1000, KIND_COUNT = FIRST_SEED + SEEDS };
enum { PLANT = 1 };
enum { STACKS = 100000, LOOT = 20000, DEPTH = 3000, SIDE = 400 };

static backpack_Kind kinds[KIND_COUNT] = {
  [HERB] = {.shape = SHAPE("#"), .weight = 1, .max_stack = 10, .tags = PLANT},
  [GEM] = {.shape = SHAPE("#"), .weight = 1, .max_stack = 2},
  [HOOK] = {.shape = SHAPE("##/#."), .weight = 1, .max_stack = 1},
  [RUG] = {.shape = SHAPE("########/########/########/########/########/########/########/########"),
           .weight = 1, .max_stack = 1},
  [BOX] = {.shape = SHAPE("#"), .weight = 1, .max_stack = 1,
           .bag = BAG(.width = 200, .height = 100, .weight_limit = UINT32_MAX, .only_tags = PLANT)},
  [POUCH] = {.shape = SHAPE("#"), .weight = 1, .max_stack = 1,
             .bag = BAG(.width = 2, .height = 2, .weight_limit = 100, .only_tags = PLANT)},
  [BASKET] = {.shape = SHAPE("#"), .weight = 1, .max_stack = 1,
              .bag = BAG(.width = 2, .height = 2, .weight_limit = 9)},
  [SLEEVE] = {.shape = SHAPE("#"), .weight = 1, .max_stack = 1,
              .bag = BAG(.width = 2, .height = 1, .weight_limit = UINT32_MAX)},
  [SACK] = {.shape = SHAPE("#"), .weight = 1, .max_stack = 1,
            .bag = BAG(.width = 3, .height = 3, .weight_limit = UINT32_MAX)},
  [TRUNK] = {.shape = SHAPE("#"), .weight = 1, .max_stack = 1,
             .bag = BAG(.width = 500, .height = 500, .weight_limit = UINT32_MAX)},
};

static void expect_moves(backpack_MoveListOrRefusal result, size_t count) {
  expect(result.kind == backpack_MoveListOrRefusal_ok && result.ok.size == count, "it makes the right number of moves");
  backpack_drop_MoveList(&result.ok);
}

static void expect_handovers(backpack_ReceiptOrRefusal result, size_t count) {
  expect(result.kind == backpack_ReceiptOrRefusal_ok && result.ok.handovers.size == count, "all are handed over");
  backpack_drop_Receipt(&result.ok);
}

static void expect_items(const backpack_Inventory *inventory, backpack_ItemList wanted) {
  backpack_ItemList items = backpack_Inventory_items(inventory);
  expect(items.size == wanted.size, "it has the right number of items");
  for (size_t at = 0; at < items.size; at++) {
    backpack_Item a = items.data[at], b = wanted.data[at];
    expect(a.id == b.id && a.kind == b.kind && a.count == b.count && a.spot.bag == b.spot.bag &&
           a.spot.x == b.spot.x && a.spot.y == b.spot.y && a.spot.turn == b.spot.turn,
           "it has the right items");
  }

  backpack_drop_ItemList(&items);
}

static size_t item_count(const backpack_Inventory *inventory) {
  backpack_ItemList items = backpack_Inventory_items(inventory);
  size_t count = items.size;
  backpack_drop_ItemList(&items);
  return count;
}

// ---- Making large inventories ----

static backpack_Inventory empty(uint16_t width, uint16_t height) {
  backpack_Bag bag = {.width = width, .height = height, .weight_limit = UINT32_MAX};
  backpack_InventoryOrBadKind made = backpack_Inventory_new((backpack_KindSlice){kinds, KIND_COUNT}, &bag);
  expect(made.kind == backpack_InventoryOrBadKind_ok, "the kinds are valid");
  return made.ok;
}

// Picks up a number of full stacks.
static backpack_Inventory with(backpack_Inventory inventory, int64_t kind, int stacks) {
  start("pick up %d stacks", stacks);
  expect_moves(backpack_Inventory_pick_up(&inventory, kind, stacks * kinds[kind].max_stack), stacks);
  stop();
  return inventory;
}

// Places a stack, and returns its id.
static int64_t put(backpack_Inventory *inventory, int64_t kind, int64_t count, const backpack_Spot *spot) {
  expect_moves(backpack_Inventory_place(inventory, kind, count, spot), 1);
  return backpack_Inventory_item_at(inventory, spot->bag, spot->x, spot->y).value;
}

// One way to lay out any number of items.
typedef struct {
  const char *name;
  // Each stack has `count`. They take turns among `kinds` kinds, and are `step` squares apart.
  int64_t first_kind, kinds, count, step;
  // Unless `per_bag` is 0, they're in bags that each hold that many. The bags are nested `depth` deep.
  int64_t per_bag, bag_kind, depth;
} Layout;

#define HERBS(each) .first_kind = HERB, .kinds = 1, .count = each, .step = 1

static const Layout layouts[] = {
  {.name = "full stacks", HERBS(10)},
  {.name = "single herbs", HERBS(1)},
  {.name = "a thousand kinds", .first_kind = FIRST_SEED, .kinds = SEEDS, .count = 7, .step = 1},
  {.name = "hooks with gaps", .first_kind = HOOK, .kinds = 1, .count = 1, .step = 2},
  {.name = "a few full boxes", HERBS(10), .per_bag = 20000, .bag_kind = BOX, .depth = 1},
  {.name = "many full pouches", HERBS(10), .per_bag = 4, .bag_kind = POUCH, .depth = 1},
  {.name = "many baskets at their limit", HERBS(9), .per_bag = 1, .bag_kind = BASKET, .depth = 1},
  {.name = "sacks nested 100 deep", HERBS(10), .per_bag = 3, .bag_kind = SACK, .depth = 100},
};

enum { LAYOUT_COUNT = sizeof layouts / sizeof layouts[0] };

// A bag that's being filled in reading order, with `width` items to a row.
typedef struct {
  int64_t bag, width, step, filled;
} Cursor;

static backpack_Spot next_spot(Cursor *cursor) {
  int64_t nth = cursor->filled++;
  return *AT(cursor->bag, nth % cursor->width * cursor->step, nth / cursor->width * cursor->step);
}

// Places about `size` items, one at a time.
static backpack_Inventory laid_out(Layout layout, int64_t size) {
  backpack_Inventory inventory = empty(SIDE * layout.step, SIDE * layout.step);
  Cursor in_backpack = {.bag = backpack_root, .width = SIDE, .step = layout.step}, in_bag = {0};
  for (int64_t stacks = 0, bags = 0; stacks + bags < size; stacks++) {
    if (layout.per_bag > 0 && stacks % layout.per_bag == 0) {
      backpack_Spot spot = next_spot(bags++ % layout.depth == 0 ? &in_backpack : &in_bag);
      in_bag = (Cursor){.bag = put(&inventory, layout.bag_kind, 1, &spot),
                        .width = kinds[layout.bag_kind].bag.value.width, .step = layout.step};
    }

    backpack_Spot spot = next_spot(layout.per_bag > 0 ? &in_bag : &in_backpack);
    put(&inventory, layout.first_kind + stacks % layout.kinds, layout.count, &spot);
  }

  return inventory;
}

// ---- Single actions ----

static void act_among_many_stacks(uint16_t side) {
  backpack_Inventory inventory = empty(side, side);
  start("pick up %d stacks in a backpack of %d by %d", STACKS, side, side);
  expect_moves(backpack_Inventory_pick_up(&inventory, GEM, 2 * STACKS), STACKS);
  report(stop());

  TIME("move one", 1, backpack_Inventory_move(&inventory, 1, AT(backpack_root, side - 1, side - 1)));
  TIME("rotate one", 1, backpack_Inventory_rotate(&inventory, 2));
  TIME("split one", 2, backpack_Inventory_split(&inventory, 1, 1, AT(backpack_root, 0, 0)));
  TIME("merge two", 2, backpack_Inventory_merge(&inventory, STACKS + 1, 1));
  TIME("remove one", 1, backpack_Inventory_remove(&inventory, 1, 2));
  TIME("tidy them all", STACKS - 1, backpack_Inventory_tidy(&inventory, backpack_root));

  backpack_Amount gems = {.kind = GEM, .count = STACKS};
  backpack_Recipe recipe = {.ingredients = {&gems, 1, 0}, .product = {.kind = HOOK, .count = STACKS / 4}};
  TIME("craft with half of them", STACKS / 2 + STACKS / 4, backpack_Inventory_craft(&inventory, &recipe));
  backpack_drop_Inventory(&inventory);
}

// This is the only job with a tighter limit than the timer's.
static void change_backpacks(void) {
  const backpack_Bag bags[] = {
    {.width = 500, .height = 500, .weight_limit = 2000000},
    {.width = UINT16_MAX, .height = UINT16_MAX, .weight_limit = UINT32_MAX},
    {.width = SIDE, .height = STACKS / SIDE, .weight_limit = 10 * STACKS, .only_tags = PLANT},
  };

  backpack_Inventory inventory = with(empty(SIDE, SIDE), HERB, STACKS);
  for (size_t at = 0; at < sizeof bags / sizeof bags[0]; at++) {
    start("set a backpack of %d by %d for %d stacks", bags[at].width, bags[at].height, STACKS);
    expect_moves(backpack_Inventory_set_backpack(&inventory, &bags[at]), 0);
    double milliseconds = stop();
    report(milliseconds);
    expect(milliseconds < 1000, "it takes less than a second");
  }

  backpack_drop_Inventory(&inventory);
}

// ---- Loading ----

// Places each item of an inventory in a new one, oldest first, as a game does to load a save.
static void load_what_was_picked_up(void) {
  backpack_Inventory saved = with(empty(SIDE, SIDE), HERB, STACKS), loaded = empty(SIDE, SIDE);
  backpack_ItemList items = backpack_Inventory_items(&saved);
  start("load what was picked up");
  for (size_t at = 0; at < items.size; at++) put(&loaded, items.data[at].kind, items.data[at].count, &items.data[at].spot);
  report(stop());
  expect_items(&loaded, items);
  backpack_drop_ItemList(&items);
  backpack_drop_Inventory(&loaded);
  backpack_drop_Inventory(&saved);
}

// A game that loads a damaged save may be refused for every item.
static void expect_each_spot_taken(backpack_Inventory *inventory) {
  backpack_ItemList items = backpack_Inventory_items(inventory);
  for (size_t at = 0; at < items.size; at++) {
    backpack_Item item = items.data[at];
    backpack_MoveListOrRefusal result = backpack_Inventory_place(inventory, item.kind, item.count, &item.spot);
    expect(result.kind == backpack_MoveListOrRefusal_failed, "a spot can't be taken twice");
  }

  backpack_drop_ItemList(&items);
}

static void load_layout(Layout layout) {
  start("load %s, and try each spot again", layout.name);
  backpack_Inventory inventory = laid_out(layout, STACKS);
  expect_each_spot_taken(&inventory);
  report(stop());
  backpack_drop_Inventory(&inventory);
}

// ---- Handing over ----

// Transfers an inventory's only bag, which is item 1, and has it sent back.
static void hand_over_and_back(const char *name, backpack_Inventory *owner, size_t items) {
  backpack_Inventory camp = empty(1, 1);
  start("transfer and send back %s", name);
  expect_handovers(backpack_Inventory_transfer(owner, &camp, 1, 1, AT(backpack_root, 0, 0)), items);
  expect_handovers(backpack_Inventory_send(&camp, owner, 1), items);
  report(stop());
  backpack_drop_Inventory(&camp);
}

// Any herbs go in the pouches that the trunk holds.
static void hand_over_trunk(const char *name, int64_t kind, int herb_stacks) {
  backpack_Inventory owner = with(with(empty(1, 1), TRUNK, 1), kind, LOOT);
  if (herb_stacks > 0) owner = with(owner, HERB, herb_stacks);
  hand_over_and_back(name, &owner, 1 + LOOT + herb_stacks);
  backpack_drop_Inventory(&owner);
}

static void loot_chest(const char *name, int64_t kind, int stacks) {
  backpack_Inventory chest = with(empty(500, 500), kind, stacks), player = empty(500, 500);
  start("loot %d %s", stacks, name);
  expect_handovers(backpack_Inventory_send_all(&chest, &player, backpack_root), stacks);
  report(stop());
  backpack_drop_Inventory(&chest);
  backpack_drop_Inventory(&player);
}

// Expects each of a chest's stacks to arrive whole, in the backpack from `first_spot` on.
static void loot_for(const char *name, backpack_Inventory player, int64_t first_id, const backpack_Spot *first_spot) {
  backpack_Inventory chest = with(empty(SIDE, SIDE), HERB, LOOT);
  start("loot for a player with %s", name);
  backpack_ReceiptOrRefusal result = backpack_Inventory_send_all(&chest, &player, backpack_root);
  report(stop());
  expect(result.kind == backpack_ReceiptOrRefusal_ok && result.ok.handovers.size == LOOT, "all are sent");
  for (int64_t at = 0; at < LOOT; at++) {
    backpack_Handover handover = result.ok.handovers.data[at];
    expect(handover.giver_id == 1 + at && handover.receiver_id == first_id + at && handover.count == 10,
           "they arrive in order");
    int64_t square = first_spot->y * SIDE + first_spot->x + at;
    expect(backpack_Inventory_item_at(&player, backpack_root, square % SIDE, square / SIDE).value == first_id + at,
           "each takes the first free square");
  }

  backpack_drop_Receipt(&result.ok);
  backpack_drop_Inventory(&chest);
  backpack_drop_Inventory(&player);
}

static void loot_with_no_room(void) {
  backpack_Inventory chest = with(empty(SIDE, SIDE), HERB, LOOT), player = with(empty(SIDE, STACKS / SIDE), HERB, STACKS);
  backpack_ItemList in_chest = backpack_Inventory_items(&chest), carried = backpack_Inventory_items(&player);
  start("loot for a player with no room");
  backpack_ReceiptOrRefusal result = backpack_Inventory_send_all(&chest, &player, backpack_root);
  report(stop());
  expect(result.kind == backpack_ReceiptOrRefusal_failed && result.failed.kind == backpack_Refusal_no_room,
         "it's refused as no_room");
  expect_items(&chest, in_chest);
  expect_items(&player, carried);
  backpack_drop_ItemList(&in_chest);
  backpack_drop_ItemList(&carried);
  backpack_drop_Inventory(&chest);
  backpack_drop_Inventory(&player);
}

typedef enum { PLENTY, NO_SQUARES, NO_WEIGHT } Spare;

// Gives the backpack room for any loot, or none beyond its last row and column, or no weight to spare.
static void leave(backpack_Inventory *inventory, Layout layout, Spare spare) {
  backpack_Bag bag = {.width = SIDE * layout.step, .height = 2 * SIDE * layout.step, .weight_limit = UINT32_MAX};
  if (spare == NO_WEIGHT) bag.weight_limit = backpack_Inventory_load(inventory, backpack_root).value;
  if (spare == NO_SQUARES) {
    bag.width = bag.height = 0;
    while (backpack_Inventory_item_at(inventory, backpack_root, bag.width, 0).is_some) bag.width += layout.step;
    while (backpack_Inventory_item_at(inventory, backpack_root, 0, bag.height).is_some) bag.height += layout.step;
  }

  expect_moves(backpack_Inventory_set_backpack(inventory, &bag), 0);
}

// Returns the time that it took to send 20,000 items of one layout to 100,000 of another.
static double loot_layout(Layout found, Layout carried, Spare spare) {
  const char *spares[] = {[PLENTY] = "plenty", [NO_SQUARES] = "no squares", [NO_WEIGHT] = "no weight"};
  backpack_Inventory chest = laid_out(found, LOOT), player = laid_out(carried, STACKS);
  leave(&player, carried, spare);

  start("loot %s for a player with %s, and %s to spare", found.name, carried.name, spares[spare]);
  backpack_ReceiptOrRefusal result = backpack_Inventory_send_all(&chest, &player, backpack_root);
  double milliseconds = stop();

  bool is_sent = result.kind == backpack_ReceiptOrRefusal_ok;
  if (spare == PLENTY) expect(is_sent && backpack_Inventory_load(&chest, backpack_root).value == 0, "all are sent");
  if (spare == NO_WEIGHT) expect(!is_sent, "none are sent");
  if (is_sent) backpack_drop_Receipt(&result.ok);
  backpack_drop_Inventory(&chest);
  backpack_drop_Inventory(&player);
  return milliseconds;
}

static void loot_every_layout(Layout carried) {
  double slowest = 0;
  for (size_t found = 0; found < LAYOUT_COUNT; found++) {
    for (Spare spare = PLENTY; spare <= NO_WEIGHT; spare++) {
      double milliseconds = loot_layout(layouts[found], carried, spare);
      if (milliseconds > slowest) slowest = milliseconds;
    }
  }

  printf("%9.2f ms  the slowest loot for a player with %s\n", slowest, carried.name);
}

// ---- Crafting with bags ----

// Sends all of a layout away, and then crafts with it: first with too few of its stacks to empty the
// bags, and then with everything.
static void use_up_layout(Layout layout) {
  backpack_Inventory chest = laid_out(layout, STACKS), player = empty(2 * SIDE, 2 * SIDE);
  start("send away %s", layout.name);
  backpack_ReceiptOrRefusal result = backpack_Inventory_send_all(&chest, &player, backpack_root);
  report(stop());
  expect(result.kind == backpack_ReceiptOrRefusal_ok, "they're sent");
  expect_items(&chest, (backpack_ItemList){0});
  backpack_drop_Receipt(&result.ok);

  static backpack_Amount owned[KIND_COUNT];
  size_t size = 0, items = item_count(&player);
  for (int64_t kind = 0; kind < KIND_COUNT; kind++) {
    int64_t count = backpack_Inventory_count_of(&player, kind);
    if (count > 0) owned[size++] = (backpack_Amount){.kind = kind, .count = count};
  }

  backpack_Recipe recipe = {.ingredients = {owned, size, 0}, .product = {.kind = HERB, .count = 1}};
  start("craft with %s", layout.name);
  owned[0].count--;
  backpack_RefusalOrNone refusal = backpack_Inventory_check_craft(&player, &recipe);
  owned[0].count++;
  expect_moves(backpack_Inventory_craft(&player, &recipe), items + 1);
  report(stop());
  expect(refusal.is_some == (layout.per_bag > 0), "a bag can't pay while a herb is left in it");
  expect(backpack_Inventory_load(&player, backpack_root).value == 1, "only the product is left");
  backpack_drop_Inventory(&chest);
  backpack_drop_Inventory(&player);
}

static void craft_among_full_bags(void) {
  backpack_Inventory player = with(with(empty(SIDE, SIDE), POUCH, 40000), HERB, 4 * 40000);
  backpack_Amount pouch = {.kind = POUCH, .count = 1};
  backpack_Recipe recipe = {.ingredients = {&pouch, 1, 0}, .product = {.kind = HERB, .count = 1}};
  start("refuse a craft among many full pouches");
  backpack_RefusalOrNone refusal = backpack_Inventory_check_craft(&player, &recipe);
  report(stop());
  expect(refusal.is_some && refusal.value.kind == backpack_Refusal_missing, "a pouch is missing");
  backpack_drop_Inventory(&player);
}

// ---- Deep bags ----

static void act_in_deep_bags(void) {
  backpack_Inventory inventory = empty(1, 1);
  start("nest %d bags, each inside the last", DEPTH);
  int64_t innermost = backpack_root;
  for (int depth = 0; depth < DEPTH; depth++) innermost = put(&inventory, SLEEVE, 1, AT(innermost, 0, 0));
  backpack_RefusalOrNone check = backpack_Inventory_check_move(&inventory, 1, AT(innermost, 0, 0));
  report(stop());
  expect(check.is_some && check.value.kind == backpack_Refusal_inside_itself, "no bag goes inside itself");

  TIME("pick up a stack for each", DEPTH, backpack_Inventory_pick_up(&inventory, GEM, 2 * DEPTH));
  hand_over_and_back("the outermost", &inventory, 2 * DEPTH);

  backpack_Amount everything[] = {{.kind = SLEEVE, .count = DEPTH}, {.kind = GEM, .count = 2 * DEPTH}};
  backpack_Recipe recipe = {.ingredients = {everything, 2, 0}, .product = {.kind = GEM, .count = 1}};
  TIME("craft with all of it", 2 * DEPTH + 1, backpack_Inventory_craft(&inventory, &recipe));
  backpack_drop_Inventory(&inventory);
}

int main(void) {
  for (size_t kind = FIRST_SEED; kind < KIND_COUNT; kind++) kinds[kind] = kinds[HERB];

  act_among_many_stacks(500);
  act_among_many_stacks(UINT16_MAX);
  change_backpacks();

  load_what_was_picked_up();
  for (size_t at = 0; at < LAYOUT_COUNT; at++) load_layout(layouts[at]);

  hand_over_trunk("a trunk of stacks", GEM, 0);
  hand_over_trunk("a trunk of empty bags", SLEEVE, 0);
  hand_over_trunk("a trunk of full pouches", POUCH, 4 * LOOT);
  loot_chest("stacks", GEM, 2000);
  loot_chest("rugs", RUG, 2000);
  loot_chest("empty bags that take anything", SLEEVE, 2000);
  loot_chest("empty pouches", POUCH, STACKS);
  loot_for("five full boxes", with(with(empty(SIDE, SIDE), BOX, 5), HERB, STACKS), STACKS + 6, AT(backpack_root, 5, 0));
  loot_for("loose stacks", with(empty(SIDE, SIDE), HERB, STACKS), STACKS + 1, AT(backpack_root, 0, STACKS / SIDE));
  loot_with_no_room();
  for (size_t at = 0; at < LAYOUT_COUNT; at++) loot_every_layout(layouts[at]);

  for (size_t at = 0; at < LAYOUT_COUNT; at++) use_up_layout(layouts[at]);
  craft_among_full_bags();

  act_in_deep_bags();
}
