import ./samples { category }

fn ranking(categories: [Category]) -> List<(Int, Int)> {
  ranked(categories, 2).map(part => (part.department_id, part.amount))
}

test "a busy department with a small gap can outrank a quiet one with a large gap" {
  categories = [
    category([10; 2], [410; 2], department_id: 1),
    category([110; 2], [10; 2], department_id: 2),
    category([60; 20], [10; 26], department_id: 3),
    category([60; 20], [10; 26], department_id: 3),
    category([9000], [10; 26], department_id: 4),
  ]
  expect ranking(categories) == [(3, 46), (2, 4), (4, 0), (1, -16)]
}

test "if English speakers wait longer, the department that adds most to that comes first" {
  categories = [
    category([20; 2], [10; 2], department_id: 1),
    category([10; 2], [90; 2], department_id: 2),
  ]
  expect ranking(categories) == [(2, -40), (1, 5)]
}

test "thirds of a second aren't lost" {
  categories = [1, 2, 3].map(id => category([1, 1], [0, 0], department_id: id))
  expect ranking(categories) == [(2, 1), (1, 0), (3, 0)]
}

test "departments are listed even if nothing can be compared" {
  expect ranking([]).is_empty()
  expect ranking([category([5], [1], department_id: 7)]) == [(7, 0)]
}

test "departments with equal contributions go by id, whatever order their categories come in" {
  (welsh, english) = each((40, 10), (10, 40), (10, 10))
  categories = [3, 1, 2].map(id => category([welsh; 2], [english; 2], department_id: id))
  expect ranking(categories) == [1, 2, 3].map(id => (id, (welsh - english) / 3))
}

test "if the gap is zero, the department where Welsh speakers lose most comes first" {
  categories = [
    category([10; 2], [30; 2], department_id: 1),
    category([30; 2], [10; 2], department_id: 2),
  ]
  expect ranking(categories) == [(2, 10), (1, -10)]
}
