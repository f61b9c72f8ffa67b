// The names in C's standard library, and the others that compilers build in. A routine with one of
// them would conflict with the library's declaration, or silently take its place in the program.

pub const library_names: List<Text> = math_functions.words()
    .list()
    .flat_map(name => ["{name}", "{name}f", "{name}l"])
  + other_names.words().map(name => copy name)

// Each of these also has a version for float, and one for long double.
const math_functions = """
  acos acosh asin asinh atan atan2 atanh cabs cacos cacosh canonicalize carg casin casinh catan
  catanh cbrt ccos ccosh ceil cexp cimag clog clog10 conj copysign cos cosh cpow cproj creal csin
  csinh csqrt ctan ctanh drem erf erfc exp exp10 exp2 expm1 fabs fdim finite floor fma fmax fmaximum
  fmaximum_mag fmaximum_mag_num fmaximum_num fmin fminimum fminimum_mag fminimum_mag_num
  fminimum_num fmod frexp fromfp fromfpx gamma hypot ilogb isinf isnan j0 j1 jn ldexp lgamma llogb
  llrint llround log log10 log1p log2 logb lrint lround modf nan nearbyint nextafter nextdown
  nexttoward nextup pow remainder remquo rint round roundeven scalb scalbln scalbn significand sin
  sincos sinh sqrt tan tanh tgamma trunc ufromfp ufromfpx y0 y1 yn
  """

const other_names = """
  abort abs aligned_alloc alloca asctime at_quick_exit atexit atof atoi atol atoll atomic_flag_clear
  atomic_flag_clear_explicit atomic_flag_test_and_set atomic_flag_test_and_set_explicit
  atomic_signal_fence atomic_thread_fence bcmp bcopy bsearch btowc bzero c16rtomb c32rtomb c8rtomb
  call_once calloc clearerr clock cnd_broadcast cnd_destroy cnd_init cnd_signal cnd_timedwait
  cnd_wait ctime daddl dcgettext ddivl dfmal dgettext difftime div dmull dsqrtl dsubl errno execl
  execle execlp execv execve execvp exit fadd faddl fclose fdiv fdivl feclearexcept fegetenv
  fegetexceptflag fegetmode fegetround feholdexcept feof feraiseexcept ferror fesetenv fesetexcept
  fesetexceptflag fesetmode fesetround fetestexcept fetestexceptflag feupdateenv fflush ffma ffmal
  ffs ffsl ffsll fgetc fgetpos fgets fgetwc fgetws fmul fmull fopen fork fprintf fputc fputs fputwc
  fputws fread free freopen fscanf fseek fsetpos fsqrt fsqrtl fsub fsubl ftell fwide fwprintf fwrite
  fwscanf getc getchar getenv gets gettext getwc getwchar gmtime gmtime_r imaxabs imaxdiv index
  isalnum isalpha isascii isblank iscntrl isdigit isgraph islower isprint ispunct isspace isupper
  iswalnum iswalpha iswblank iswcntrl iswctype iswdigit iswgraph iswlower iswprint iswpunct iswspace
  iswupper iswxdigit isxdigit labs ldiv llabs lldiv localeconv localtime localtime_r longjmp malloc
  mblen mbrlen mbrtoc16 mbrtoc32 mbrtoc8 mbrtowc mbsinit mbsrtowcs mbstowcs mbtowc memccpy memchr
  memcmp memcpy memmove mempcpy memset mktime mtx_destroy mtx_init mtx_lock mtx_timedlock
  mtx_trylock mtx_unlock perror posix_memalign printf putc putchar puts putwc putwchar qsort
  quick_exit raise rand realloc remove rename rewind rindex scanf setbuf setjmp setlocale setvbuf
  signal signbit snprintf sprintf srand sscanf stderr stdin stdout stpcpy stpncpy strcasecmp strcat
  strchr strcmp strcoll strcpy strcspn strdup strerror strfmon strfromd strfromf strfroml strftime
  strlen strncasecmp strncat strncmp strncpy strndup strnlen strpbrk strrchr strspn strstr strtod
  strtof strtoimax strtok strtol strtold strtoll strtoul strtoull strtoumax strxfrm swprintf swscanf
  system thrd_create thrd_current thrd_detach thrd_equal thrd_exit thrd_join thrd_sleep thrd_yield
  time timegm timespec_get timespec_getres tmpfile tmpnam toascii tolower toupper towctrans towlower
  towupper tss_create tss_delete tss_get tss_set ungetc ungetwc va_arg va_copy va_end va_start
  vfprintf vfscanf vfwprintf vfwscanf vprintf vscanf vsnprintf vsprintf vsscanf vswprintf vswscanf
  vwprintf vwscanf wcrtomb wcscat wcschr wcscmp wcscoll wcscpy wcscspn wcsftime wcslen wcsncat
  wcsncmp wcsncpy wcspbrk wcsrchr wcsrtombs wcsspn wcsstr wcstod wcstof wcstoimax wcstok wcstol
  wcstold wcstoll wcstombs wcstoul wcstoull wcstoumax wcsxfrm wctob wctomb wctrans wctype wmemchr
  wmemcmp wmemcpy wmemmove wmemset wprintf wscanf
  """
