// Tests the library as a game sees it, through the C header. The rules themselves are tested in
// tests/, so this is about each call's arguments, results and memory.
#include <stdio.h>
#include <stdlib.h>
#include <string.h>
#include "backpack.h"

#define EXPECT(condition) \
  do { \
    if (!(condition)) { \
      fprintf(stderr, "%s:%d: expected %s\n", __FILE__, __LINE__, #condition); \
      exit(1); \
    } \
  } while (0)

#define SHAPE(drawing) {drawing, sizeof drawing - 1, 0}
#define AT(bag_id, column, row) (&(backpack_Spot){.bag = bag_id, .x = column, .y = row})

enum { HERB, SWORD, SACK, KIND_COUNT };

static const backpack_Kind kinds[KIND_COUNT] = {
  [HERB] = {.shape = SHAPE("#"), .weight = 1, .max_stack = 5},
  [SWORD] = {.shape = SHAPE("#/#/#"), .weight = 8, .max_stack = 1},
  [SACK] = {.shape = SHAPE("#"), .weight = 2, .max_stack = 1,
            .bag = {true, {.width = 3, .height = 3, .weight_limit = 10}}},
};

static backpack_Inventory empty(uint16_t width, uint16_t height) {
  backpack_Bag bag = {.width = width, .height = height, .weight_limit = 100};
  backpack_InventoryOrBadKind made = backpack_Inventory_new((backpack_KindSlice){kinds, KIND_COUNT}, &bag);
  EXPECT(made.kind == backpack_InventoryOrBadKind_ok);
  return made.ok;
}

// Expects an action to have made `count` moves, and returns the last of them.
static backpack_Move last_of(size_t count, backpack_MoveListOrRefusal result) {
  EXPECT(result.kind == backpack_MoveListOrRefusal_ok && result.ok.size == count);
  backpack_Move last = result.ok.data[count - 1];
  backpack_drop_MoveList(&result.ok);
  return last;
}

static backpack_Refusal refusal(backpack_MoveListOrRefusal result) {
  EXPECT(result.kind == backpack_MoveListOrRefusal_failed);
  return result.failed;
}

static int64_t put(backpack_Inventory *inventory, int64_t kind, int64_t count, const backpack_Spot *spot) {
  backpack_Move move = last_of(1, backpack_Inventory_place(inventory, kind, count, spot));
  EXPECT(move.kind == backpack_Move_added && move.added.kind == kind && move.added.count == count);
  return move.added.id;
}

static void test_bad_kind(void) {
  backpack_Kind bad[] = {kinds[HERB], {.shape = SHAPE("#o"), .max_stack = 1}};
  backpack_InventoryOrBadKind made = backpack_Inventory_new((backpack_KindSlice){bad, 2}, &(backpack_Bag){0});
  EXPECT(made.kind == backpack_InventoryOrBadKind_failed);
  EXPECT(made.failed.kind == backpack_BadKind_bad_shape && made.failed.bad_shape == 1);
}

static void test_place(void) {
  backpack_Inventory inventory = empty(4, 3);
  int64_t sword = put(&inventory, SWORD, 1, AT(backpack_root, 1, 0));
  int64_t sack = put(&inventory, SACK, 1, AT(backpack_root, 0, 0));
  int64_t herbs = put(&inventory, HERB, 4, AT(sack, 2, 1));

  backpack_Refusal why = refusal(backpack_Inventory_place(&inventory, HERB, 1, AT(backpack_root, 1, 2)));
  EXPECT(why.kind == backpack_Refusal_blocked && why.blocked == sword);
  why = refusal(backpack_Inventory_place(&inventory, HERB, 1, AT(backpack_root, INT64_MIN, INT64_MAX)));
  EXPECT(why.kind == backpack_Refusal_out_of_bounds);

  backpack_IntOrNone under = backpack_Inventory_item_at(&inventory, sack, 2, 1);
  EXPECT(under.is_some && under.value == herbs);
  EXPECT(!backpack_Inventory_item_at(&inventory, sack, -1, 1).is_some);
  EXPECT(backpack_Inventory_item(&inventory, herbs).value.spot.bag == sack);
  EXPECT(backpack_Inventory_count_of(&inventory, HERB) == 4);

  backpack_ItemList items = backpack_Inventory_items(&inventory);
  EXPECT(items.size == 3 && items.data[0].id == sword && items.data[2].id == herbs);
  backpack_drop_ItemList(&items);
  backpack_drop_Inventory(&inventory);
}

static void test_move(void) {
  backpack_Inventory inventory = empty(4, 3);
  int64_t sword = put(&inventory, SWORD, 1, AT(backpack_root, 1, 0));
  int64_t sack = put(&inventory, SACK, 1, AT(backpack_root, 0, 0));

  backpack_RefusalOrNone check = backpack_Inventory_check_move(&inventory, sack, AT(sack, 0, 0));
  EXPECT(check.is_some && check.value.kind == backpack_Refusal_inside_itself);
  EXPECT(!backpack_Inventory_check_move(&inventory, sword, AT(sack, 0, 0)).is_some);

  backpack_Move move = last_of(1, backpack_Inventory_move(&inventory, sword, AT(sack, 0, 0)));
  EXPECT(move.kind == backpack_Move_moved && move.moved.id == sword);
  EXPECT(move.moved.from.x == 1 && move.moved.to.bag == sack);
  EXPECT(last_of(1, backpack_Inventory_rotate(&inventory, sword)).moved.to.turn == backpack_Turn_right);

  backpack_Refusal why = refusal(backpack_Inventory_place(&inventory, HERB, 3, AT(sack, 0, 2)));
  EXPECT(why.kind == backpack_Refusal_too_heavy && why.too_heavy == sack);
  EXPECT(backpack_Inventory_load(&inventory, backpack_root).value == 10);
  backpack_drop_Inventory(&inventory);
}

static void test_stacks(void) {
  backpack_Inventory inventory = empty(2, 1);
  int64_t first = put(&inventory, HERB, 5, AT(backpack_root, 0, 0));
  backpack_Item second = last_of(2, backpack_Inventory_split(&inventory, first, 2, AT(backpack_root, 1, 0))).added;
  EXPECT(second.count == 2 && second.spot.x == 1);

  backpack_Move move = last_of(2, backpack_Inventory_merge(&inventory, first, second.id));
  EXPECT(move.kind == backpack_Move_recounted && move.recounted.from == 2 && move.recounted.to == 5);
  EXPECT(refusal(backpack_Inventory_remove(&inventory, second.id, -1)).kind == backpack_Refusal_bad_count);

  move = last_of(1, backpack_Inventory_remove(&inventory, second.id, 5));
  EXPECT(move.kind == backpack_Move_removed && move.removed.id == second.id);
  backpack_drop_Inventory(&inventory);
}

static void test_pick_up(void) {
  backpack_Inventory inventory = empty(2, 1);
  put(&inventory, HERB, 4, AT(backpack_root, 0, 0));
  EXPECT(refusal(backpack_Inventory_pick_up(&inventory, HERB, 7)).kind == backpack_Refusal_no_room);
  EXPECT(backpack_Inventory_count_of(&inventory, HERB) == 4);
  EXPECT(last_of(2, backpack_Inventory_pick_up(&inventory, HERB, 6)).added.count == 5);
  backpack_drop_Inventory(&inventory);
}

static void test_tidy(void) {
  backpack_Inventory inventory = empty(3, 3);
  int64_t herbs = put(&inventory, HERB, 1, AT(backpack_root, 2, 2));
  put(&inventory, HERB, 1, AT(backpack_root, 1, 1));
  backpack_Move move = last_of(3, backpack_Inventory_tidy(&inventory, backpack_root));
  EXPECT(move.kind == backpack_Move_moved && move.moved.id == herbs && move.moved.to.x == 0);

  backpack_MoveListOrRefusal again = backpack_Inventory_tidy(&inventory, backpack_root);
  EXPECT(again.kind == backpack_MoveListOrRefusal_ok && again.ok.size == 0);
  backpack_drop_MoveList(&again.ok);
  backpack_drop_Inventory(&inventory);
}

static void test_craft(void) {
  backpack_Amount herbs[] = {{.kind = HERB, .count = 3}};
  backpack_Recipe recipe = {.ingredients = {herbs, 1, 0}, .product = {.kind = SWORD, .count = 1}};
  backpack_Inventory inventory = empty(1, 3);

  backpack_RefusalOrNone check = backpack_Inventory_check_craft(&inventory, &recipe);
  EXPECT(check.is_some && check.value.kind == backpack_Refusal_missing && check.value.missing.count == 3);

  int64_t stack = put(&inventory, HERB, 4, AT(backpack_root, 0, 1));
  EXPECT(refusal(backpack_Inventory_craft(&inventory, &recipe)).kind == backpack_Refusal_no_room);
  EXPECT(backpack_Inventory_item(&inventory, stack).value.count == 4);

  herbs[0].count = 4;
  EXPECT(last_of(2, backpack_Inventory_craft(&inventory, &recipe)).added.kind == SWORD);
  EXPECT(backpack_Inventory_count_of(&inventory, HERB) == 0);
  backpack_drop_Inventory(&inventory);
}

static void test_set_backpack(void) {
  backpack_Inventory inventory = empty(1, 3);
  put(&inventory, SWORD, 1, AT(backpack_root, 0, 0));

  backpack_Bag bag = {.width = 2, .height = 2, .weight_limit = 7, .only_tags = UINT64_C(1) << 63};
  EXPECT(refusal(backpack_Inventory_set_backpack(&inventory, &bag)).kind == backpack_Refusal_not_accepted);
  bag.only_tags = 0;
  EXPECT(refusal(backpack_Inventory_set_backpack(&inventory, &bag)).kind == backpack_Refusal_out_of_bounds);
  bag.height = 3;
  backpack_Refusal why = refusal(backpack_Inventory_set_backpack(&inventory, &bag));
  EXPECT(why.kind == backpack_Refusal_too_heavy && why.too_heavy == backpack_root);

  bag.weight_limit = UINT32_MAX;
  backpack_MoveListOrRefusal result = backpack_Inventory_set_backpack(&inventory, &bag);
  EXPECT(result.kind == backpack_MoveListOrRefusal_ok && result.ok.size == 0);
  backpack_drop_MoveList(&result.ok);

  // The inventory has its own copy.
  bag.width = 0;
  EXPECT(put(&inventory, SWORD, 1, AT(backpack_root, 1, 0)) == 2);
  backpack_drop_Inventory(&inventory);
}

// Expects an action to have made `count` handovers, and returns the last of them.
static backpack_Handover last_handed(size_t count, backpack_ReceiptOrRefusal result) {
  EXPECT(result.kind == backpack_ReceiptOrRefusal_ok && result.ok.handovers.size == count);
  backpack_Handover last = result.ok.handovers.data[count - 1];
  backpack_drop_Receipt(&result.ok);
  return last;
}

static void test_hand_over(void) {
  backpack_Inventory chest = empty(4, 3), player = empty(3, 3);
  int64_t herbs = put(&chest, HERB, 5, AT(backpack_root, 0, 0));
  int64_t sword = put(&chest, SWORD, 1, AT(backpack_root, 1, 0));
  int64_t sack = put(&chest, SACK, 1, AT(backpack_root, 2, 0));
  int64_t packed = put(&chest, HERB, 4, AT(sack, 2, 1));

  backpack_Handover last = last_handed(1, backpack_Inventory_transfer(&chest, &player, herbs, 2, AT(backpack_root, 2, 2)));
  EXPECT(last.giver_id == herbs && last.receiver_id == 1 && last.count == 2);
  backpack_RefusalOrNone check = backpack_Inventory_check_transfer(&chest, &player, herbs, 3, AT(backpack_root, 2, 2));
  EXPECT(check.is_some && check.value.kind == backpack_Refusal_blocked && check.value.blocked == 1);
  EXPECT(last_handed(1, backpack_Inventory_pour(&chest, &player, herbs, 1)).count == 3);

  backpack_ReceiptOrRefusal result = backpack_Inventory_send(&chest, &player, sack);
  EXPECT(result.kind == backpack_ReceiptOrRefusal_ok);
  EXPECT(result.ok.giver_moves.size == 2 && result.ok.giver_moves.data[1].removed.id == sack);
  EXPECT(result.ok.receiver_moves.size == 2 && result.ok.receiver_moves.data[0].added.kind == SACK);
  last = last_handed(2, result);
  EXPECT(last.giver_id == packed && last.receiver_id == 3 && last.count == 4);

  EXPECT(last_handed(1, backpack_Inventory_send_all(&chest, &player, backpack_root)).giver_id == sword);
  result = backpack_Inventory_send_all(&chest, &player, backpack_root);
  EXPECT(result.kind == backpack_ReceiptOrRefusal_ok && result.ok.handovers.size == 0);
  backpack_drop_Receipt(&result.ok);
  backpack_drop_Inventory(&chest);
  backpack_drop_Inventory(&player);
}

// Returns why an item that doesn't exist can't be sent to an inventory that has these kinds.
static backpack_Refusal refusal_by(const backpack_Kind *theirs) {
  backpack_Inventory giver = empty(1, 1);
  backpack_InventoryOrBadKind made = backpack_Inventory_new((backpack_KindSlice){theirs, KIND_COUNT}, &(backpack_Bag){0});
  EXPECT(made.kind == backpack_InventoryOrBadKind_ok);
  backpack_ReceiptOrRefusal result = backpack_Inventory_send(&giver, &made.ok, 99);
  EXPECT(result.kind == backpack_ReceiptOrRefusal_failed);
  backpack_drop_Inventory(&giver);
  backpack_drop_Inventory(&made.ok);
  return result.failed;
}

static void test_different_kinds(void) {
  // Where a drawing is stored doesn't matter, and nor does what's left in a `bag` that's none.
  char drawing[] = "#/#/#";
  backpack_Kind theirs[] = {kinds[HERB], {.shape = SHAPE(drawing), .weight = 8, .max_stack = 1}, kinds[SACK]};
  theirs[HERB].bag.value.width = 7;
  EXPECT(refusal_by(theirs).kind == backpack_Refusal_no_such_item);

  theirs[SWORD].weight = 9;
  EXPECT(refusal_by(theirs).kind == backpack_Refusal_different_kinds);
}

#define EXPECT_OVERLAP(call) EXPECT(backpack_TRY(NULL, call) != backpack_RETURNED && strstr(backpack_stopped(), "overlaps"))

static void test_one_inventory_as_both(void) {
  backpack_Inventory both = empty(2, 1);
  const backpack_Spot *beside = AT(backpack_root, 1, 0);
  put(&both, HERB, 2, AT(backpack_root, 0, 0));

  EXPECT_OVERLAP(backpack_Inventory_transfer(&both, &both, 1, 1, beside));
  EXPECT_OVERLAP(backpack_Inventory_pour(&both, &both, 1, 1));
  EXPECT_OVERLAP(backpack_Inventory_send(&both, &both, 1));
  EXPECT_OVERLAP(backpack_Inventory_send_all(&both, &both, backpack_root));
  EXPECT(!backpack_Inventory_check_transfer(&both, &both, 1, 1, beside).is_some);
  EXPECT(backpack_Inventory_count_of(&both, HERB) == 2);
  backpack_drop_Inventory(&both);
}

int main(void) {
  test_bad_kind();
  test_place();
  test_move();
  test_stacks();
  test_pick_up();
  test_tidy();
  test_craft();
  test_set_backpack();
  test_hand_over();
  test_different_kinds();
  test_one_inventory_as_both();
  puts("The C tests passed.");
}
