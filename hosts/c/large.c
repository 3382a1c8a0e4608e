// Runs each action on inventories that are far larger than a game's, and prints how long it took.
#include <stdio.h>
#include <stdlib.h>
#include <time.h>
#include "backpack.h"

#define SHAPE(drawing) {drawing, sizeof drawing - 1, 0}
#define AT(bag_id, column, row) (&(backpack_Spot){.bag = bag_id, .x = column, .y = row})

// Runs an action, and expects it to make a number of moves.
#define TIME(title, moves, action) (started = clock(), finish(title, moves, action))

// Runs an action on two inventories, and expects it to make a number of handovers within 10 seconds.
#define TIME_HANDING(title, handovers, action) (started = clock(), finish_handing(title, handovers, action))

enum { GEM, HOOK, SACK, TRUNK, RUG, HERB, KIND_COUNT };
enum { SIDE = 500, STACKS = 100000, DEPTH = 3000, PACKED = 20000, LOOT = 2000 };

static const backpack_Kind kinds[KIND_COUNT] = {
  [GEM] = {.shape = SHAPE("#"), .weight = 1, .max_stack = 2},
  [HOOK] = {.shape = SHAPE("##/#."), .weight = 1, .max_stack = 1},
  [SACK] = {.shape = SHAPE("#"), .weight = 1, .max_stack = 1,
            .bag = {true, {.width = 2, .height = 1, .weight_limit = UINT32_MAX}}},
  [TRUNK] = {.shape = SHAPE("#"), .weight = 1, .max_stack = 1,
             .bag = {true, {.width = SIDE, .height = SIDE, .weight_limit = UINT32_MAX}}},
  [RUG] = {.shape = SHAPE("########/########/########/########/########/########/########/########"),
           .weight = 1, .max_stack = 1},
  [HERB] = {.shape = SHAPE("#"), .weight = 1, .max_stack = 10, .tags = 1},
};

static clock_t started;

static void expect(bool is_true, const char *what) {
  if (is_true) return;
  fprintf(stderr, "FAILED: %s\n", what);
  exit(1);
}

static void finish(const char *title, size_t moves, backpack_MoveListOrRefusal result) {
  printf("%9.2f ms  %s\n", 1000.0 * (double)(clock() - started) / CLOCKS_PER_SEC, title);
  expect(result.kind == backpack_MoveListOrRefusal_ok && result.ok.size == moves, title);
  backpack_drop_MoveList(&result.ok);
}

static void finish_handing(const char *title, size_t handovers, backpack_ReceiptOrRefusal result) {
  double seconds = (double)(clock() - started) / CLOCKS_PER_SEC;
  printf("%9.2f ms  %s\n", 1000.0 * seconds, title);
  expect(result.kind == backpack_ReceiptOrRefusal_ok && result.ok.handovers.size == handovers, title);
  expect(seconds < 10, "it takes less than 10 seconds");
  backpack_drop_Receipt(&result.ok);
}

static backpack_Inventory made_with(backpack_Bag bag) {
  backpack_InventoryOrBadKind made = backpack_Inventory_new((backpack_KindSlice){kinds, KIND_COUNT}, &bag);
  expect(made.kind == backpack_InventoryOrBadKind_ok, "the kinds are valid");
  return made.ok;
}

static backpack_Inventory empty(uint16_t side) {
  return made_with((backpack_Bag){.width = side, .height = side, .weight_limit = UINT32_MAX});
}

static void many_stacks(uint16_t side) {
  printf("%d stacks in a backpack of %d by %d:\n", STACKS, side, side);
  backpack_Inventory inventory = empty(side);
  const backpack_Spot *corner = AT(backpack_root, side - 1, side - 1);
  TIME("pick them up", STACKS, backpack_Inventory_pick_up(&inventory, GEM, 2 * STACKS));
  TIME("move one", 1, backpack_Inventory_move(&inventory, 1, corner));
  TIME("rotate one", 1, backpack_Inventory_rotate(&inventory, 2));
  TIME("split one", 2, backpack_Inventory_split(&inventory, 1, 1, AT(backpack_root, 0, 0)));
  TIME("merge two", 2, backpack_Inventory_merge(&inventory, STACKS + 1, 1));
  TIME("remove one", 1, backpack_Inventory_remove(&inventory, 1, 2));
  TIME("tidy them all", STACKS - 1, backpack_Inventory_tidy(&inventory, backpack_root));

  backpack_Amount gems = {.kind = GEM, .count = STACKS};
  backpack_Recipe recipe = {.ingredients = {&gems, 1, 0}, .product = {.kind = HOOK, .count = STACKS / 4}};
  TIME("craft with half of them", STACKS / 2 + STACKS / 4, backpack_Inventory_craft(&inventory, &recipe));
  backpack_drop_Inventory(&inventory);
}

static void time_setting(const char *title, backpack_Inventory *inventory, backpack_Bag bag) {
  TIME(title, 0, backpack_Inventory_set_backpack(inventory, &bag));
  expect(clock() - started < CLOCKS_PER_SEC, "it takes less than a second");
}

static void new_backpacks(void) {
  printf("%d stacks in a backpack of 400 by 400:\n", STACKS);
  backpack_Inventory inventory = made_with((backpack_Bag){.width = 400, .height = 400, .weight_limit = 1000000});
  TIME("pick them up", STACKS, backpack_Inventory_pick_up(&inventory, HERB, 10 * STACKS));
  time_setting("set a larger one", &inventory, (backpack_Bag){.width = 500, .height = 500, .weight_limit = 2000000});
  time_setting("set the largest", &inventory,
               (backpack_Bag){.width = UINT16_MAX, .height = UINT16_MAX, .weight_limit = UINT32_MAX});
  time_setting("set one that just holds them", &inventory,
               (backpack_Bag){.width = 400, .height = 250, .weight_limit = 1000000, .only_tags = 1});
  backpack_drop_Inventory(&inventory);
}

static void deep_bags(void) {
  printf("%d bags, each inside the last:\n", DEPTH);
  backpack_Inventory inventory = empty(1);

  // Ids count up from 1, so each sack's id is also its depth.
  for (int64_t bag = backpack_root; bag < DEPTH; bag++) {
    backpack_MoveListOrRefusal placed = backpack_Inventory_place(&inventory, SACK, 1, AT(bag, 0, 0));
    expect(placed.kind == backpack_MoveListOrRefusal_ok, "a sack fits in the last one");
    backpack_drop_MoveList(&placed.ok);
  }

  backpack_RefusalOrNone check = backpack_Inventory_check_move(&inventory, 1, AT(DEPTH, 0, 0));
  expect(check.is_some && check.value.kind == backpack_Refusal_inside_itself, "no bag goes inside itself");
  TIME("pick up a stack for each", DEPTH, backpack_Inventory_pick_up(&inventory, GEM, 2 * DEPTH));

  backpack_Inventory camp = empty(1);
  TIME_HANDING("transfer them", 2 * DEPTH, backpack_Inventory_transfer(&inventory, &camp, 1, 1, AT(backpack_root, 0, 0)));
  TIME_HANDING("send them back", 2 * DEPTH, backpack_Inventory_send(&camp, &inventory, 1));
  backpack_drop_Inventory(&camp);

  backpack_Amount everything[] = {{.kind = SACK, .count = DEPTH}, {.kind = GEM, .count = 2 * DEPTH}};
  backpack_Recipe recipe = {.ingredients = {everything, 2, 0}, .product = {.kind = GEM, .count = 1}};
  TIME("craft with all of it", 2 * DEPTH + 1, backpack_Inventory_craft(&inventory, &recipe));
  backpack_drop_Inventory(&inventory);
}

static void full_trunk(const char *name, int64_t kind) {
  printf("A trunk that holds %d %s:\n", PACKED, name);
  backpack_Inventory inventory = empty(1), camp = empty(1);
  TIME("pick it up", 1, backpack_Inventory_pick_up(&inventory, TRUNK, 1));
  TIME("fill it", PACKED, backpack_Inventory_pick_up(&inventory, kind, PACKED * kinds[kind].max_stack));
  TIME_HANDING("transfer it", PACKED + 1, backpack_Inventory_transfer(&inventory, &camp, 1, 1, AT(backpack_root, 0, 0)));
  TIME_HANDING("send it back", PACKED + 1, backpack_Inventory_send(&camp, &inventory, 1));
  backpack_drop_Inventory(&inventory);
  backpack_drop_Inventory(&camp);
}

static void full_chest(const char *name, int64_t kind) {
  printf("A chest that holds %d %s:\n", LOOT, name);
  backpack_Inventory chest = empty(SIDE), inventory = empty(SIDE);
  TIME("fill it", LOOT, backpack_Inventory_pick_up(&chest, kind, LOOT * kinds[kind].max_stack));
  TIME_HANDING("send them all", LOOT, backpack_Inventory_send_all(&chest, &inventory, backpack_root));
  backpack_drop_Inventory(&chest);
  backpack_drop_Inventory(&inventory);
}

int main(void) {
  many_stacks(SIDE);
  many_stacks(UINT16_MAX);
  new_backpacks();
  deep_bags();
  full_trunk("stacks", GEM);
  full_trunk("sacks", SACK);
  full_chest("stacks", GEM);
  full_chest("sacks", SACK);
  full_chest("rugs", RUG);
}
