// A short adventure that shows how a game calls the library. It draws its bags in text.
#include <inttypes.h>
#include <stdio.h>
#include "backpack.h"

#define SHAPE(drawing) {drawing, sizeof drawing - 1, 0}

enum { PLANT = 1 << 0 };
enum { HERB, ORE, SWORD, POTION, SHIELD, POUCH, SACK, KIND_COUNT };

static const backpack_Bag rucksack = {.width = 5, .height = 4, .weight_limit = 60};

static const backpack_Kind kinds[KIND_COUNT] = {
  [HERB] = {.shape = SHAPE("#"), .weight = 1, .max_stack = 5, .tags = PLANT},
  [ORE] = {.shape = SHAPE("#"), .weight = 4, .max_stack = 3},
  [SWORD] = {.shape = SHAPE("#/#/#"), .weight = 8, .max_stack = 1},
  [POTION] = {.shape = SHAPE("#/#"), .weight = 2, .max_stack = 2},
  [SHIELD] = {.shape = SHAPE("###/###/.#."), .weight = 12, .max_stack = 1},
  [POUCH] = {.shape = SHAPE("#"), .weight = 1, .max_stack = 1,
             .bag = {true, {.width = 2, .height = 1, .weight_limit = 8, .only_tags = PLANT}}},
  [SACK] = {.shape = SHAPE("##"), .weight = 2, .max_stack = 1,
            .bag = {true, {.width = 2, .height = 2, .weight_limit = 15}}},
};

// Names and art belong to the game.
static const char *const names[KIND_COUNT] = {"herb", "ore", "sword", "potion", "shield", "pouch", "sack"};

static void print_spot(backpack_Spot spot) {
  static const char *const turns[] = {"", ", turned right", ", upside down", ", turned left"};
  if (spot.bag == backpack_root) printf("the backpack");
  else printf("bag #%" PRId64, spot.bag);
  printf(" at %" PRId64 ",%" PRId64 "%s\n", spot.x, spot.y, turns[spot.turn]);
}

// A real game would animate the move here.
static void print_move(backpack_Move move) {
  switch (move.kind) {
  case backpack_Move_added:
    printf("  #%" PRId64 " is %" PRId64 " %s, in ", move.added.id, move.added.count, names[move.added.kind]);
    print_spot(move.added.spot);
    break;
  case backpack_Move_moved:
    printf("  #%" PRId64 " moves to ", move.moved.id);
    print_spot(move.moved.to);
    break;
  case backpack_Move_recounted:
    printf("  #%" PRId64 " goes from %" PRId64 " to %" PRId64 "\n", move.recounted.id, move.recounted.from,
           move.recounted.to);
    break;
  case backpack_Move_removed:
    printf("  #%" PRId64 " is gone\n", move.removed.id);
    break;
  }
}

static void print_refusal(backpack_Refusal why) {
  switch (why.kind) {
  case backpack_Refusal_no_room: puts("  There's no room."); break;
  case backpack_Refusal_too_heavy: puts("  That's too heavy."); break;
  case backpack_Refusal_inside_itself: puts("  A bag can't go inside itself."); break;
  case backpack_Refusal_blocked: printf("  #%" PRId64 " is in the way.\n", why.blocked); break;
  case backpack_Refusal_missing:
    printf("  You need %" PRId64 " more %s.\n", why.missing.count, names[why.missing.kind]);
    break;
  default: puts("  You can't do that."); break;
  }
}

// Prints what an action did, and frees its moves. Returns the id of the last item that it added, or -1.
static int64_t report(const char *action, backpack_MoveListOrRefusal result) {
  int64_t added = -1;
  printf("%s\n", action);
  if (result.kind == backpack_MoveListOrRefusal_failed) {
    print_refusal(result.failed);
    return added;
  }

  for (size_t i = 0; i < result.ok.size; i++) {
    print_move(result.ok.data[i]);
    if (result.ok.data[i].kind == backpack_Move_added) added = result.ok.data[i].added.id;
  }
  backpack_drop_MoveList(&result.ok);
  return added;
}

static void draw_bag(const backpack_Inventory *inventory, const char *name, int64_t id, backpack_Bag bag) {
  printf("\n    %s, holding %" PRIu32 " of %" PRIu32 "\n", name, backpack_Inventory_load(inventory, id).value,
         bag.weight_limit);
  for (int y = 0; y < bag.height; y++) {
    printf("    |");
    for (int x = 0; x < bag.width; x++) {
      backpack_IntOrNone owner = backpack_Inventory_item_at(inventory, id, x, y);
      if (!owner.is_some) {
        printf("%10s|", "");
        continue;
      }

      backpack_Item item = backpack_Inventory_item(inventory, owner.value).value;
      if (item.count == 1) printf(" %-9s|", names[item.kind]);
      else printf(" %-7s%" PRId64 " |", names[item.kind], item.count);
    }
    printf("\n");
  }
}

static void draw(const backpack_Inventory *inventory) {
  draw_bag(inventory, "backpack", backpack_root, rucksack);

  backpack_ItemList items = backpack_Inventory_items(inventory);
  for (size_t i = 0; i < items.size; i++) {
    backpack_Item item = items.data[i];
    backpack_BagOrNone bag = kinds[item.kind].bag;
    if (bag.is_some) draw_bag(inventory, names[item.kind], item.id, bag.value);
  }
  backpack_drop_ItemList(&items);
  printf("\n");
}

static void play(backpack_Inventory *mine) {
  int64_t sack = report("Find a sack.", backpack_Inventory_pick_up(mine, SACK, 1));
  int64_t pouch = report("Put a herb pouch in it.", backpack_Inventory_place(mine, POUCH, 1, &(backpack_Spot){.bag = sack}));
  report("Pick 7 herbs.", backpack_Inventory_pick_up(mine, HERB, 7));
  report("Pick 3 more, which is too much for the pouch.", backpack_Inventory_pick_up(mine, HERB, 3));
  report("Drag the sack into the pouch.", backpack_Inventory_move(mine, sack, &(backpack_Spot){.bag = pouch}));

  int64_t sword = report("Drag a sword in.", backpack_Inventory_place(mine, SWORD, 1, &(backpack_Spot){.x = 2, .y = 1}));
  int64_t ore = report("Mine 3 ore.", backpack_Inventory_pick_up(mine, ORE, 3));
  report("Split the ore.", backpack_Inventory_split(mine, ore, 1, &(backpack_Spot){.x = 4, .y = 1}));
  report("Rotate the sword.", backpack_Inventory_rotate(mine, sword));
  draw(mine);

  backpack_Amount for_shield[] = {{.kind = ORE, .count = 2}};
  backpack_Recipe shield = {.ingredients = {for_shield, 1, 0}, .product = {.kind = SHIELD, .count = 1}};
  report("Forge a shield.", backpack_Inventory_craft(mine, &shield));
  report("Tidy the backpack.", backpack_Inventory_tidy(mine, backpack_root));
  report("Forge a shield again.", backpack_Inventory_craft(mine, &shield));
  report("Forge another.", backpack_Inventory_craft(mine, &shield));

  backpack_Amount for_potions[] = {{.kind = HERB, .count = 4}};
  backpack_Recipe potions = {.ingredients = {for_potions, 1, 0}, .product = {.kind = POTION, .count = 2}};
  report("Brew 2 potions.", backpack_Inventory_craft(mine, &potions));
  draw(mine);
}

int main(void) {
  backpack_InventoryOrBadKind made = backpack_Inventory_new((backpack_KindSlice){kinds, KIND_COUNT}, &rucksack);
  if (made.kind == backpack_InventoryOrBadKind_failed) {
    fputs("One of the kinds is invalid.\n", stderr);
    return 1;
  }

  play(&made.ok);
  backpack_drop_Inventory(&made.ok);
}
