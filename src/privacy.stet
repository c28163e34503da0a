// What a customer's replies mustn't depend on. privacy.tests tries it on the whole server.
