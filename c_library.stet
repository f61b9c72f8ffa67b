// The names in C's standard library, and the others that compilers build in. A routine with one of
// them would conflict with the library's declaration, or silently take its place in the program.

pub const library_names: List<Text> = with_suffixes(math_functions, float_suffixes)
  + with_suffixes(bit_functions, "_uc _us _ui _ul _ull")
  + other_names.words().map(name => copy name)

// Lists each name by itself, and with each suffix.
fn with_suffixes(names: Str, suffixes: Str) -> List<Text> {
  names.words().list().flat_map(name => [copy name] + suffixes.words().map(suffix => name + suffix))
}

// A math function has a version for each floating type.
const float_suffixes = "f l f16 f32 f64 f128 f32x f64x d32 d64 d128"

const math_functions = """
  acos acosh acospi asin asinh asinpi atan atan2 atan2pi atanh atanpi cabs cacos cacosh canonicalize
  carg casin casinh catan catanh cbrt ccos ccosh ceil cexp cimag clog clog10 compoundn conj copysign
  cos cosh cospi cpow cproj creal csin csinh csqrt ctan ctanh drem erf erfc exp exp10 exp10m1 exp2
  exp2m1 expm1 fabs fdim finite floor fma fmax fmaximum fmaximum_mag fmaximum_mag_num fmaximum_num
  fmin fminimum fminimum_mag fminimum_mag_num fminimum_num fmod frexp fromfp fromfpx gamma
  getpayload hypot ilogb isinf isnan j0 j1 jn ldexp lgamma llogb llrint llround log log10 log10p1
  log1p log2 log2p1 logb logp1 lrint lround modf nan nearbyint nextafter nextdown nexttoward nextup
  pow pow10 pown powr remainder remquo rint rootn round roundeven rsqrt scalb scalbln scalbn
  setpayload setpayloadsig signbit significand sin sincos sinh sinpi sqrt tan tanh tanpi tgamma
  totalorder totalordermag trunc ufromfp ufromfpx y0 y1 yn
  """

const bit_functions = """
  stdc_bit_ceil stdc_bit_floor stdc_bit_width stdc_count_ones stdc_count_zeros
  stdc_first_leading_one stdc_first_leading_zero stdc_first_trailing_one stdc_first_trailing_zero
  stdc_has_single_bit stdc_leading_ones stdc_leading_zeros stdc_trailing_ones stdc_trailing_zeros
  """

const other_names = """
  abort abs aligned_alloc alloca asctime at_quick_exit atexit atof atoi atol atoll atomic_flag_clear
  atomic_flag_clear_explicit atomic_flag_test_and_set atomic_flag_test_and_set_explicit
  atomic_signal_fence atomic_thread_fence bcmp bcopy bsearch btowc bzero c16rtomb c32rtomb c8rtomb
  call_once calloc clearerr clock cnd_broadcast cnd_destroy cnd_init cnd_signal cnd_timedwait
  cnd_wait ctime daddl dcgettext ddivl dfmal dgettext difftime div dmull dsqrtl dsubl errno execl
  execle execlp execv execve execvp exit fadd faddl fclose fdiv fdivl feclearexcept fegetenv
  fegetexceptflag fegetmode fegetround feholdexcept feof feraiseexcept ferror fesetenv fesetexcept
  fesetexceptflag fesetmode fesetround fetestexcept fetestexceptflag feupdateenv fflush ffma ffmal
  ffs ffsimax ffsl ffsll fgetc fgetpos fgets fgetwc fgetws fmul fmull fopen fork fprintf
  fprintf_unlocked fputc fputc_unlocked fputs fputs_unlocked fputwc fputws fread free
  free_aligned_sized free_sized freopen fscanf fseek fsetpos fsqrt fsqrtl fsub fsubl ftell fwide
  fwprintf fwrite fwrite_unlocked fwscanf gamma_r gammaf_r gammal_r getc getchar getenv gets gettext
  getwc getwchar gmtime gmtime_r imaxabs imaxdiv index isalnum isalpha isascii isblank iscntrl
  isdigit isgraph islower isprint ispunct isspace isupper iswalnum iswalpha iswblank iswcntrl
  iswctype iswdigit iswgraph iswlower iswprint iswpunct iswspace iswupper iswxdigit isxdigit labs
  ldiv lgamma_r lgammaf_r lgammal_r llabs lldiv localeconv localtime localtime_r longjmp malloc
  mblen mbrlen mbrtoc16 mbrtoc32 mbrtoc8 mbrtowc mbsinit mbsrtowcs mbstowcs mbtowc memalignment
  memccpy memchr memcmp memcpy memmove mempcpy memset memset_explicit mktime mtx_destroy mtx_init
  mtx_lock mtx_timedlock mtx_trylock mtx_unlock perror posix_memalign printf printf_unlocked putc
  putc_unlocked putchar putchar_unlocked puts puts_unlocked putwc putwchar qsort quick_exit raise
  rand realloc remove rename rewind rindex scanf setbuf setjmp setlocale setvbuf signal snprintf
  sprintf srand sscanf stderr stdin stdout stpcpy stpncpy strcasecmp strcat strchr strcmp strcoll
  strcpy strcspn strdup strerror strfmon strfromd strfromf strfroml strftime strlen strncasecmp
  strncat strncmp strncpy strndup strnlen strpbrk strrchr strspn strstr strtod strtof strtoimax
  strtok strtol strtold strtoll strtoul strtoull strtoumax strxfrm swprintf swscanf system
  thrd_create thrd_current thrd_detach thrd_equal thrd_exit thrd_join thrd_sleep thrd_yield time
  timegm timespec_get timespec_getres tmpfile tmpnam toascii tolower toupper towctrans towlower
  towupper tss_create tss_delete tss_get tss_set ungetc ungetwc va_arg va_copy va_end va_start
  vfprintf vfscanf vfwprintf vfwscanf vprintf vscanf vsnprintf vsprintf vsscanf vswprintf vswscanf
  vwprintf vwscanf wcrtomb wcscat wcschr wcscmp wcscoll wcscpy wcscspn wcsftime wcslen wcsncat
  wcsncmp wcsncpy wcspbrk wcsrchr wcsrtombs wcsspn wcsstr wcstod wcstof wcstoimax wcstok wcstol
  wcstold wcstoll wcstombs wcstoul wcstoull wcstoumax wcsxfrm wctob wctomb wctrans wctype wmemchr
  wmemcmp wmemcpy wmemmove wmemset wprintf wscanf
  """
