// A short adventure that shows how a game calls the library. It draws its bags in text.
#include <inttypes.h>
#include <stdio.h>
#include <stdlib.h>
#include "backpack.h"

#define SHAPE(drawing) {drawing, sizeof drawing - 1, 0}

enum { PLANT = 1 << 0 };
enum { HERB, ORE, SWORD, POTION, SHIELD, POUCH, SACK, KIND_COUNT };

static const backpack_Bag rucksack = {.width = 5, .height = 4, .weight_limit = 60};
static const backpack_Bag travel_pack = {.width = 8, .height = 4, .weight_limit = 90};

static const backpack_Kind kinds[KIND_COUNT] = {
  [HERB] = {.shape = SHAPE("#"), .weight = 1, .max_stack = 5, .tags = PLANT},
  [ORE] = {.shape = SHAPE("#"), .weight = 4, .max_stack = 3},
  [SWORD] = {.shape = SHAPE("#/#/#"), .weight = 8, .max_stack = 1},
  [POTION] = {.shape = SHAPE("#/#"), .weight = 2, .max_stack = 2},
  [SHIELD] = {.shape = SHAPE("###/###/.#."), .weight = 12, .max_stack = 1},
  [POUCH] = {.shape = SHAPE("#"), .weight = 1, .max_stack = 1,
             .bag = {true, {.width = 2, .height = 1, .weight_limit = 8, .only_tags = PLANT}}},
  [SACK] = {.shape = SHAPE("##"), .weight = 2, .max_stack = 1,
            .bag = {true, {.width = 2, .height = 2, .weight_limit = 15}}},
};

// Names and art belong to the game.
static const char *const names[KIND_COUNT] = {"herb", "ore", "sword", "potion", "shield", "pouch", "sack"};

static void print_spot(backpack_Spot spot) {
  static const char *const turns[] = {"", ", turned right", ", upside down", ", turned left"};
  if (spot.bag == backpack_root) printf("the backpack");
  else printf("bag #%" PRId64, spot.bag);
  printf(" at %" PRId64 ",%" PRId64 "%s\n", spot.x, spot.y, turns[spot.turn]);
}

// A real game would animate the move here.
static void print_move(backpack_Move move) {
  switch (move.kind) {
  case backpack_Move_added:
    printf("  #%" PRId64 " is %" PRId64 " %s, in ", move.added.id, move.added.count, names[move.added.kind]);
    print_spot(move.added.spot);
    break;
  case backpack_Move_moved:
    printf("  #%" PRId64 " moves to ", move.moved.id);
    print_spot(move.moved.to);
    break;
  case backpack_Move_recounted:
    printf("  #%" PRId64 " goes from %" PRId64 " to %" PRId64 "\n", move.recounted.id, move.recounted.from,
           move.recounted.to);
    break;
  case backpack_Move_removed:
    printf("  #%" PRId64 " is gone\n", move.removed.id);
    break;
  }
}

static void print_refusal(backpack_Refusal why) {
  switch (why.kind) {
  case backpack_Refusal_no_room: puts("  There's no room."); break;
  case backpack_Refusal_too_heavy: puts("  That's too heavy."); break;
  case backpack_Refusal_out_of_bounds: puts("  Something would stick out."); break;
  case backpack_Refusal_inside_itself: puts("  A bag can't go inside itself."); break;
  case backpack_Refusal_blocked: printf("  #%" PRId64 " is in the way.\n", why.blocked); break;
  case backpack_Refusal_missing:
    printf("  You need %" PRId64 " more %s.\n", why.missing.count, names[why.missing.kind]);
    break;
  default: puts("  You can't do that."); break;
  }
}

// Prints what an action did, and frees its moves. Returns the id of the last item that it added, or -1.
static int64_t report(const char *action, backpack_MoveListOrRefusal result) {
  int64_t added = -1;
  printf("%s\n", action);
  if (result.kind == backpack_MoveListOrRefusal_failed) {
    print_refusal(result.failed);
    return added;
  }

  for (size_t i = 0; i < result.ok.size; i++) {
    print_move(result.ok.data[i]);
    if (result.ok.data[i].kind == backpack_Move_added) added = result.ok.data[i].added.id;
  }
  backpack_drop_MoveList(&result.ok);
  return added;
}

static void print_moves(const char *whose, backpack_MoveList moves) {
  printf(" %s:\n", whose);
  for (size_t i = 0; i < moves.size; i++) print_move(moves.data[i]);
}

// Prints what was taken from the chest, and frees the receipt.
static void report_loot(const char *action, backpack_ReceiptOrRefusal result) {
  printf("%s\n", action);
  if (result.kind == backpack_ReceiptOrRefusal_failed) {
    print_refusal(result.failed);
    return;
  }

  print_moves("The chest's items", result.ok.giver_moves);
  print_moves("Your items", result.ok.receiver_moves);

  // A real game would pass on each item's name and enchantment here.
  puts(" Handed over:");
  for (size_t i = 0; i < result.ok.handovers.size; i++) {
    backpack_Handover handover = result.ok.handovers.data[i];
    printf("  %" PRId64 " from its #%" PRId64 " to your #%" PRId64 "\n", handover.count, handover.giver_id,
           handover.receiver_id);
  }
  backpack_drop_Receipt(&result.ok);
}

static void draw_bag(const backpack_Inventory *inventory, const char *name, int64_t id, backpack_Bag bag) {
  printf("\n    %s, holding %" PRIu32 " of %" PRIu32 "\n", name, backpack_Inventory_load(inventory, id).value,
         bag.weight_limit);
  for (int y = 0; y < bag.height; y++) {
    printf("    |");
    for (int x = 0; x < bag.width; x++) {
      backpack_IntOrNone owner = backpack_Inventory_item_at(inventory, id, x, y);
      if (!owner.is_some) {
        printf("%10s|", "");
        continue;
      }

      backpack_Item item = backpack_Inventory_item(inventory, owner.value).value;
      if (item.count == 1) printf(" %-9s|", names[item.kind]);
      else printf(" %-7s%" PRId64 " |", names[item.kind], item.count);
    }
    printf("\n");
  }
}

static void draw(const backpack_Inventory *inventory, backpack_Bag worn) {
  draw_bag(inventory, "backpack", backpack_root, worn);

  backpack_ItemList items = backpack_Inventory_items(inventory);
  for (size_t i = 0; i < items.size; i++) {
    backpack_Item item = items.data[i];
    backpack_BagOrNone bag = kinds[item.kind].bag;
    if (bag.is_some) draw_bag(inventory, names[item.kind], item.id, bag.value);
  }
  backpack_drop_ItemList(&items);
  printf("\n");
}

static void play(backpack_Inventory *mine) {
  int64_t sack = report("Find a sack.", backpack_Inventory_pick_up(mine, SACK, 1));
  int64_t pouch = report("Put a herb pouch in it.", backpack_Inventory_place(mine, POUCH, 1, &(backpack_Spot){.bag = sack}));
  report("Pick 7 herbs.", backpack_Inventory_pick_up(mine, HERB, 7));
  report("Pick 3 more, which is too much for the pouch.", backpack_Inventory_pick_up(mine, HERB, 3));
  report("Drag the sack into the pouch.", backpack_Inventory_move(mine, sack, &(backpack_Spot){.bag = pouch}));

  int64_t sword = report("Drag a sword in.", backpack_Inventory_place(mine, SWORD, 1, &(backpack_Spot){.x = 2, .y = 1}));
  int64_t ore = report("Mine 3 ore.", backpack_Inventory_pick_up(mine, ORE, 3));
  report("Split the ore.", backpack_Inventory_split(mine, ore, 1, &(backpack_Spot){.x = 4, .y = 1}));
  report("Rotate the sword.", backpack_Inventory_rotate(mine, sword));
  draw(mine, rucksack);

  backpack_Amount for_shield[] = {{.kind = ORE, .count = 2}};
  backpack_Recipe shield = {.ingredients = {for_shield, 1, 0}, .product = {.kind = SHIELD, .count = 1}};
  report("Forge a shield.", backpack_Inventory_craft(mine, &shield));
  report("Tidy the backpack.", backpack_Inventory_tidy(mine, backpack_root));
  report("Forge a shield again.", backpack_Inventory_craft(mine, &shield));
  report("Forge another.", backpack_Inventory_craft(mine, &shield));

  backpack_Amount for_potions[] = {{.kind = HERB, .count = 4}};
  backpack_Recipe potions = {.ingredients = {for_potions, 1, 0}, .product = {.kind = POTION, .count = 2}};
  report("Brew 2 potions.", backpack_Inventory_craft(mine, &potions));
  draw(mine, rucksack);
}

static backpack_Inventory empty(const backpack_Bag *bag) {
  backpack_InventoryOrBadKind made = backpack_Inventory_new((backpack_KindSlice){kinds, KIND_COUNT}, bag);
  if (made.kind == backpack_InventoryOrBadKind_failed) {
    fputs("One of the kinds is invalid.\n", stderr);
    exit(1);
  }

  return made.ok;
}

// Puts a stack in the chest before the player finds it, and returns its id.
static int64_t stock(backpack_Inventory *chest, int64_t kind, int64_t count, backpack_Spot spot) {
  backpack_MoveListOrRefusal result = backpack_Inventory_place(chest, kind, count, &spot);
  if (result.kind == backpack_MoveListOrRefusal_failed) {
    fputs("The loot doesn't fit in the chest.\n", stderr);
    exit(1);
  }

  int64_t id = result.ok.data[0].added.id;
  backpack_drop_MoveList(&result.ok);
  return id;
}

static void loot_a_chest(backpack_Inventory *mine) {
  backpack_Inventory chest = empty(&(backpack_Bag){.width = 6, .height = 3, .weight_limit = 500});
  int64_t ore = stock(&chest, ORE, 3, (backpack_Spot){.x = 0});
  int64_t pouch = stock(&chest, POUCH, 1, (backpack_Spot){.x = 1});
  stock(&chest, HERB, 4, (backpack_Spot){.bag = pouch, .x = 1});
  stock(&chest, SHIELD, 1, (backpack_Spot){.x = 2});
  stock(&chest, HERB, 3, (backpack_Spot){.x = 5});

  backpack_Spot corner = {.x = 4};
  backpack_ReceiptOrRefusal drop = backpack_Inventory_transfer(&chest, mine, ore, 3, &corner);
  report_loot("Open a chest, and drag its ore onto yours.", drop);
  if (drop.kind == backpack_ReceiptOrRefusal_failed && drop.failed.kind == backpack_Refusal_blocked) {
    report_loot("Pour it in instead.", backpack_Inventory_pour(&chest, mine, ore, drop.failed.blocked));
  }

  report_loot("Take its pouch of herbs.", backpack_Inventory_send(&chest, mine, pouch));
  report_loot("Take all that fits.", backpack_Inventory_send_all(&chest, mine, backpack_root));
  report_loot("Try again for the shield that's left.", backpack_Inventory_send_all(&chest, mine, backpack_root));
  draw(mine, rucksack);
  backpack_drop_Inventory(&chest);
}

static void go_shopping(backpack_Inventory *mine) {
  report("Find a shield by the road.", backpack_Inventory_pick_up(mine, SHIELD, 1));
  report("Buy a larger backpack.", backpack_Inventory_set_backpack(mine, &travel_pack));
  report("Go back for the shield.", backpack_Inventory_pick_up(mine, SHIELD, 1));
  report("Try the old backpack on again.", backpack_Inventory_set_backpack(mine, &rucksack));
  draw(mine, travel_pack);
}

int main(void) {
  backpack_Inventory mine = empty(&rucksack);
  play(&mine);
  loot_a_chest(&mine);
  go_shopping(&mine);
  backpack_drop_Inventory(&mine);
}
