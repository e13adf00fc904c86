// A program that uses the package. A kitchen has tasks that are due at given minutes. One order is
// canceled, and the cook does the rest as they fall due.
import blockqueue { BlockQueue, Entry }

fn print_tasks(title: Str, tasks: [Entry<Text>]) {
  Console.print(title)
  for task in tasks { Console.print("  minute {task.priority}: {task.value}") }
}

fn main() {
  var tasks = BlockQueue<Text>.new(max_canceled_percent: 25)
  tasks.push_all([
    Entry { priority: 30, value: "serve the soup" },
    Entry { priority: 5, value: "chop the onions" },
    Entry { priority: 45, value: "wash up" },
    Entry { priority: 10, value: "boil the stock" },
  ])

  // The bread is due at the same minute as the stock, but it arrived later.
  tasks.push(10, "slice the bread")
  pie = tasks.push(20, "bake the pie")
  if tasks.cancel(pie) is some(task) { Console.print("Canceled: {task}") }

  print_tasks("The two most urgent:", tasks.pop_batch(2))
  print_tasks("The others before minute 45:", tasks.pop_below(45))
  if tasks.peek() is some(next) {
    Console.print("{tasks.count()} left, starting with: {next.value}")
  }
}
