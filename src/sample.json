{
  "languages": [
    {"tag": "fr", "name": "French", "fallback": "en"},
    {"tag": "fr-CA", "name": "Canadian French", "fallback": "fr"},
    {"tag": "es", "name": "Spanish", "fallback": "en"},
    {"tag": "ca", "name": "Catalan", "fallback": "es"},
    {"tag": "de", "name": "German", "fallback": "en"},
    {"tag": "ar", "name": "Arabic", "fallback": "en"}
  ],
  "messages": [
    {
      "details": {"name": "welcome.title", "original": "The city is yours", "kind": "heading", "screens": ["Welcome"], "note": "Spoke's slogan. Adapt it freely."},
      "translations": {"fr": "La ville est à vous", "fr-CA": "La ville t’appartient", "es": "La ciudad es tuya", "ca": "La ciutat és teva", "de": "Die Stadt gehört dir", "ar": "المدينة لك"}
    },
    {
      "details": {"name": "welcome.pitch", "original": "Pick up a bike on any corner, and leave it at any station.", "kind": "text", "screens": ["Welcome"]},
      "translations": {"fr": "Prenez un vélo au coin de la rue et déposez-le à n’importe quelle station.", "fr-CA": "Prends un vélo au coin de la rue et laisse-le à n’importe quelle station.", "es": "Toma una bici en cualquier esquina y déjala en cualquier estación.", "ca": "Agafa una bici a qualsevol cantonada i deixa-la a qualsevol estació.", "de": "Nimm dir ein Rad an der Ecke und stell es an jeder Station ab.", "ar": "خذ دراجة من أي زاوية واتركها في أي محطة."}
    },
    {
      "details": {"name": "sign_in.title", "original": "Welcome back", "kind": "heading", "screens": ["Sign in"]},
      "translations": {"fr": "Ravi de vous revoir", "es": "Hola de nuevo", "ca": "Hola de nou", "de": "Willkommen zurück", "ar": "مرحبًا بعودتك"}
    },
    {
      "details": {"name": "account.title", "original": "Hello, {name}", "kind": "heading", "screens": ["Account"], "note": "{name} is the rider's first name."},
      "translations": {"fr": "Bonjour, {name}", "fr-CA": "Allô, {name}", "es": "Hola, {name}", "de": "Hallo, {name}"}
    },
    {
      "details": {"name": "common.email", "original": "Email address", "kind": "field", "screens": ["Sign in", "Account"]},
      "translations": {"fr": "Adresse e-mail", "fr-CA": "Adresse courriel", "es": "Correo electrónico", "ca": "Adreça electrònica", "de": "E-Mail-Adresse", "ar": "البريد الإلكتروني"}
    },
    {
      "details": {"name": "common.password", "original": "Password", "kind": "field", "screens": ["Sign in", "Account"]},
      "translations": {"fr": "Mot de passe", "fr-CA": "Mot de passe", "es": "Contraseña", "ca": "Contrasenya", "de": "Passwort", "ar": "كلمة المرور"}
    },
    {
      "details": {"name": "common.sign_in", "original": "Sign in", "kind": "button", "screens": ["Welcome", "Sign in"]},
      "translations": {"fr": "Se connecter", "fr-CA": "Ouvrir une session", "es": "Iniciar sesión", "ca": "Inicia la sessió", "de": "Anmelden", "ar": "تسجيل الدخول"}
    },
    {
      "details": {"name": "welcome.join", "original": "Create an account", "kind": "link", "screens": ["Welcome"]},
      "translations": {"fr": "Créer un compte", "fr-CA": "Créer un compte", "es": "Crear una cuenta", "ca": "Crea un compte", "de": "Konto erstellen", "ar": "إنشاء حساب"}
    },
    {
      "details": {"name": "unlock.title", "original": "Unlock a bike", "kind": "heading", "screens": ["Unlock a bike"]},
      "translations": {"fr": "Déverrouiller un vélo", "es": "Desbloquea una bici", "ca": "Desbloqueja una bici", "de": "Rad entsperren", "ar": "افتح قفل دراجة"}
    },
    {
      "details": {"name": "unlock.hint", "original": "Scan the code on the handlebar, or type its number.", "kind": "text", "screens": ["Unlock a bike"]},
      "translations": {"fr": "Scannez le code sur le guidon ou saisissez son numéro.", "es": "Escanea el código del manillar o escribe su número.", "ca": "Escaneja el codi del manillar o escriu-ne el número.", "de": "Scanne den Code am Lenker oder gib die Nummer ein."}
    },
    {
      "details": {"name": "problem.title", "original": "What went wrong?", "kind": "heading", "screens": ["Report a problem"]},
      "translations": {"fr": "Quel est le problème ?", "es": "¿Qué ha pasado?"}
    },
    {
      "details": {"name": "common.bike_number", "original": "Bike number", "kind": "field", "screens": ["Unlock a bike", "Report a problem"], "note": "The five digits that are painted on the frame."},
      "translations": {"fr": "Numéro du vélo", "es": "Número de la bici", "ca": "Número de la bici", "de": "Radnummer", "ar": "رقم الدراجة"}
    },
    {
      "details": {"name": "problem.details", "original": "Tell us more", "kind": "field", "screens": ["Report a problem"]},
      "translations": {"es": "Cuéntanos más"}
    },
    {
      "details": {"name": "ride.title", "original": "Nice ride!", "kind": "heading", "screens": ["Ride summary"]},
      "translations": {"fr": "Belle balade !", "es": "¡Buen viaje!", "de": "Schöne Fahrt!"}
    },
    {
      "details": {"name": "ride.distance", "original": "You rode {distance} in {time}.", "kind": "text", "screens": ["Ride summary"], "note": "For example: You rode 4.2 km in 18 min."},
      "translations": {"fr": "Vous avez parcouru {distance} en {time}.", "es": "Has recorrido {distance} en {time}.", "de": "Du bist {distance} in {time} gefahren."}
    },
    {
      "details": {"name": "payment.title", "original": "Pay for your ride", "kind": "heading", "screens": ["Payment"]},
      "translations": {"fr": "Payez votre trajet", "es": "Paga tu viaje", "ca": "Paga el trajecte", "de": "Fahrt bezahlen"}
    },
    {
      "details": {"name": "common.total", "original": "Total: {amount}", "kind": "text", "screens": ["Ride summary", "Payment"], "note": "{amount} includes the currency."},
      "translations": {"fr": "Total : {amount}", "de": "Summe: {amount}"}
    },
    {
      "details": {"name": "payment.card", "original": "Card number", "kind": "field", "screens": ["Payment"]},
      "translations": {"fr": "Numéro de carte", "es": "Número de tarjeta", "ca": "Número de targeta", "de": "Kartennummer", "ar": "رقم البطاقة"}
    },
    {
      "details": {"name": "account.save", "original": "Save changes", "kind": "button", "screens": ["Account"]},
      "translations": {"fr": "Enregistrer", "fr-CA": "Sauvegarder", "es": "Guardar cambios", "de": "Änderungen speichern"}
    },
    {
      "details": {"name": "common.continue", "original": "Continue", "kind": "button", "screens": ["Unlock a bike", "Ride summary", "Payment", "Report a problem"], "note": "Goes on to the next step. Keep it short."},
      "translations": {"fr": "Continuer", "es": "Continuar", "ar": "متابعة"}
    },
    {
      "details": {"name": "common.help", "original": "Need help?", "kind": "link", "screens": ["Sign in", "Unlock a bike", "Ride summary", "Payment", "Account"], "note": "Opens a chat with support."},
      "translations": {"fr": "Besoin d’aide ?", "es": "¿Necesitas ayuda?", "ca": "Necessites ajuda?", "de": "Brauchst du Hilfe?"}
    }
  ]
}
