// Times one job after another, and ends the program if one fails or takes too long.
#include <signal.h>
#include <stdarg.h>
#include <stdbool.h>
#include <stdio.h>
#include <stdlib.h>
#include <string.h>
#include <sys/time.h>
#include <time.h>
#include <unistd.h>

// A job has this long. It's the processor's time, so other work on the machine doesn't count.
enum { SECONDS = 5 };

static char title[200];
static double started;

static void expect(bool is_true, const char *what) {
  if (is_true) return;
  fprintf(stderr, "FAILED: %s: %s\n", title, what);
  exit(1);
}

static void give_up(int signal) {
  (void)signal;
  const char *parts[] = {"FAILED: ", title, ": it takes too long\n"};
  for (size_t at = 0; at < 3 && write(STDERR_FILENO, parts[at], strlen(parts[at])) >= 0; at++) {}
  _exit(1);
}

// `clock` only ticks every few milliseconds while the timer is set.
static double milliseconds_used(void) {
  struct timespec used;
  clock_gettime(CLOCK_THREAD_CPUTIME_ID, &used);
  return 1e3 * (double)used.tv_sec + (double)used.tv_nsec / 1e6;
}

// Starts a job, and makes its title as printf would.
__attribute__((format(printf, 1, 2))) static void start(const char *format, ...) {
  va_list arguments;
  va_start(arguments, format);
  vsnprintf(title, sizeof title, format, arguments);
  va_end(arguments);

  signal(SIGPROF, give_up);
  setitimer(ITIMER_PROF, &(struct itimerval){.it_value = {.tv_sec = SECONDS}}, NULL);
  started = milliseconds_used();
}

// Ends the job, and returns its time in milliseconds.
static double stop(void) {
  setitimer(ITIMER_PROF, &(struct itimerval){0}, NULL);
  return milliseconds_used() - started;
}

// Prints a time beside the job's title.
static void report(double milliseconds) {
  printf("%9.2f ms  %s\n", milliseconds, title);
  fflush(stdout);
}
